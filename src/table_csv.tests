fn outcome<E: Shown>(read_table: fn() -> List<Adjustment> fails E) -> Text {
  "{read_table() catch problem { return "refused: {problem}" }}"
}

data DecodedRow { root: Root, underlying: Root, deliverable: Deliverable }
DecodedRow is csv.Csv

fn decoded_rows(text: Str) -> List<Adjustment> {
  csv.decode<DecodedRow>(text, ',').map(row => Adjustment {
    root: row.root,
    underlying: row.underlying,
    deliverable: row.deliverable,
  })
}

test "a table reads as csv.decode would read it" {
  header = each(
    "root,underlying,deliverable",
    "\u{feff}root,underlying,deliverable",
    "\n\nunderlying,\"root\",deliverable",
    "root,underlying,root",
    "Root,underlying,deliverable",
    "root,notes,more",
    "root,underlying",
    "",
  )

  row = each(
    "",
    "ACME1,ACME,150 ACME",
    "ACME1,ACME,\" 40 \"\"B\"\", 310 USD \"",
    "ACme1,ACME,150 ACME",
    "ACME1,ACME ,150 ACME",
    "ACME1,ACME,",
    "ACME1,ACME, ",
    "ACME1,ACME",
    "ACME1,ACME,150,ACME",
    "ACME1,ACME,\"150",
    ",,",
  )

  // With no header, these rows would stand in for one. The next test has them.
  if header == "" and row is ",," | "ACME1,ACME,150,ACME" { return }

  ending = each("\n", "\r\n")
  text = "{header}{ending}{row}{each("", "{ending}OLDCO,BOLT,25 BOLT{ending}")}"
  expect outcome(() => read_rows(text)) == outcome(() => decoded_rows(text))
}

test "a table with no header is refused, at its first line that isn't blank" {
  (rows, complaint) = each(
    (",,", ", on line 2"),
    (",,\nOLDCO,BOLT,25 BOLT\n", " (no field matches 'OLDCO' or 'BOLT' or '25 BOLT'), on line 3"),
    ("ACME1,ACME,150,ACME", " (no field matches 'ACME1' or 'ACME' or '150' or 'ACME'), on line 2"),
    (
      "ACME1,ACME,150,ACME\nOLDCO,BOLT,25 BOLT\n",
      " (no field matches 'ACME1' or 'ACME' or '150' or 'ACME'), on line 2",
    ),
  )

  text = "\n{rows}".replace("\n", each("\n", "\r\n"))
  expect outcome(() => read_rows(text))
    == "refused: root: there's no column with this name{complaint}"
}

test "a cell that spans lines is reported before anything else that's wrong with its line" {
  (text, line) = each(
    ("root,underlying,\"deliverable\n\"\n", 1),
    ("root,underlying,deliverable\nACME1,ACME,\" 40 \"\"B\"\",\n310 USD \"", 2),
    ("root,underlying,deliverable\nacme1,ACME,\"\r\"", 2),
    ("root,underlying,deliverable\n,,\"\n\",extra", 2),
  )

  expect outcome(() => read_rows(text))
    == "refused: column 3: a cell can't span lines, on line {line}"
}

test "a table is refused if a column that's needed is there twice" {
  text = "root,underlying,deliverable,{each(column_names)}\nACME1,ACME,150 ACME,BOLT\n"
  expect read_rows(text) fails csv.ParseError { line: 1, kind: :duplicate_column }
}

test "a row that's only nearly blank is refused, for its root, wherever that column is" {
  header = each("root,underlying,deliverable", "deliverable,underlying,root")
  row = each(" ,,", ",,150 ACME", ",ACME,")
  expect (read_rows("{header}\n{row}\n") fails csv.RecordError(e))
    and e.line == 2
    and e.column == "root"
}
