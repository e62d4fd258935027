// Compares the package's own reader with csv.decode, on rows and on the words of each refusal.

import csv
import /src/deliverables { Deliverable }
import /src/rows { Adjustment }
import /src/symbols { Root }
import /src/table_csv { read_rows }

fn outcome<E: Shown>(read_table: fn() -> List<Adjustment> fails E) -> Text {
  "{read_table() catch problem { return "refused: {problem}" }}"
}

data DecodedRow { root: Root, underlying: Root, deliverable: Deliverable }
DecodedRow is csv.Csv

fn decoded_rows(text: Str) -> List<Adjustment> {
  csv.decode<DecodedRow>(text, ',').map(row => Adjustment {
    root: row.root,
    underlying: row.underlying,
    deliverable: row.deliverable,
  })
}

test "a table reads as csv.decode would read it" {
  header = each(
    "root,underlying,deliverable",
    "\u{feff}root,underlying,deliverable",
    "\n\nunderlying,\"root\",deliverable",
    "root,underlying,root",
    "Root,underlying,deliverable",
    "root,notes,more",
    "root,underlying",
    "",
  )

  row = each(
    "",
    "ACME1,ACME,150 ACME",
    "ACME1,ACME,\" 40 \"\"B\"\", 310 USD \"",
    "ACme1,ACME,150 ACME",
    "ACME1,ACME ,150 ACME",
    "ACME1,ACME,",
    "ACME1,ACME, ",
    "ACME1,ACME",
    "ACME1,ACME,150,ACME",
    "ACME1,ACME,\"150",
    ",,",
  )

  // With no header, these rows would stand in for one. columns.tests has them.
  if header == "" and row is ",," | "ACME1,ACME,150,ACME" { return }

  ending = each("\n", "\r\n")
  text = "{header}{ending}{row}{each("", "{ending}OLDCO,BOLT,25 BOLT{ending}")}"
  expect outcome(() => read_rows(text)) == outcome(() => decoded_rows(text))
}
