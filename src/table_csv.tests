fn outcome<E: Shown>(read_table: fn() -> List<Adjustment> fails E) -> Text {
  "{read_table() catch problem { return "refused: {problem}" }}"
}

test "a table reads as csv.decode would read it" {
  header = each(
    "root,underlying,deliverable",
    "\u{feff}root,underlying,deliverable",
    "\n\nunderlying,\"root\",deliverable",
    "root,underlying,root",
    "Root,underlying,deliverable",
    "root,notes,more",
    "root,underlying",
    "",
  )

  row = each(
    "",
    "ACME1,ACME,150 ACME",
    "ACME1,ACME,\" 40 \"\"B\"\",\n310 USD \"",
    "ACme1,ACME,150 ACME",
    "ACME1,ACME ,150 ACME",
    "ACME1,ACME,",
    "ACME1,ACME, ",
    "ACME1,ACME",
    "ACME1,ACME,150,ACME",
    "ACME1,ACME,\"150",
    ",,",
  )

  ending = each("\n", "\r\n")
  text = "{header}{ending}{row}{each("", "{ending}OLDCO,BOLT,25 BOLT{ending}")}"
  expect outcome(() => read_rows(text)) == outcome(() => csv.decode<Adjustment>(text, ','))
}

test "a row that's only nearly blank is refused, for its root, wherever that column is" {
  header = each("root,underlying,deliverable", "deliverable,underlying,root")
  row = each(" ,,", ",,150 ACME", ",ACME,")
  expect (read_rows("{header}\n{row}\n") fails csv.RecordError(e))
    and e.line == 2
    and e.column == "root"
}
