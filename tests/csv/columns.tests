// Finding a table's columns by its header, and reading the cells below them.

import csv
import option_chain { Adjustment, AdjustmentTable }
import ../desk { merger, split }

test "a table is read from CSV" {
  adjustments = AdjustmentTable.from_csv("""
    root,note,deliverable,underlying
    ACME1,3-for-2 split,150 ACME,ACME

    ACME2,merger,"40 BOLT, 310 USD",BOLT
    """)

  expect adjustments.terms("ACME1") == :adjusted(split)
  expect adjustments.terms("ACME2")
    == :adjusted(Adjustment { ..merger, deliverable: "40 BOLT, 310 USD" })
}

test "a line of commas is skipped, even above the header or with too few commas" {
  text = each(
    ",,\nroot,underlying,deliverable\nACME1,ACME,150 ACME\n",
    "root,underlying,deliverable,note\n,,\nACME1,ACME,150 ACME,split\n",
  )

  expect AdjustmentTable.from_csv(text).terms("ACME1") == :adjusted(split)
}

test "a CSV table's other columns may share a name" {
  text = "root,note,underlying,note,deliverable\nACME1,split,ACME,3 for 2,150 ACME\n"
  expect AdjustmentTable.from_csv(text).terms("ACME1") == :adjusted(split)
}

test "a CSV table with only its header is empty" {
  expect AdjustmentTable.from_csv("root,underlying,deliverable\r\n").terms("ACME1") == :unlisted
}

test "a quoted cell on one line keeps its commas and doubled quotes" {
  text = "root,underlying,deliverable\nACME1,ACME,\"1,500 ACME \"\"new\"\"\"\n"
  expect AdjustmentTable.from_csv(text).terms("ACME1")
    == :adjusted(Adjustment { ..split, deliverable: `1,500 ACME "new"` })
}

test "a CSV table that's empty or lacks a column is refused" {
  text = each("", "root,underlying\nACME1,ACME\n", "ACME1,ACME,150 ACME\n")
  expect AdjustmentTable.from_csv(text) fails _
}

test "a table with no header is refused, at its first line that isn't blank" {
  (rows, complaint) = each(
    (",,", ", on line 2"),
    (",,\nOLDCO,BOLT,25 BOLT\n", " (no field matches 'OLDCO' or 'BOLT' or '25 BOLT'), on line 3"),
    ("ACME1,ACME,150,ACME", " (no field matches 'ACME1' or 'ACME' or '150' or 'ACME'), on line 2"),
    (
      "ACME1,ACME,150,ACME\nOLDCO,BOLT,25 BOLT\n",
      " (no field matches 'ACME1' or 'ACME' or '150' or 'ACME'), on line 2",
    ),
  )

  text = "\n{rows}".replace("\n", each("\n", "\r\n"))
  expect (AdjustmentTable.from_csv(text) fails e)
    and "{e}" == "root: there's no column with this name{complaint}"
}

test "a table is refused if a column that's needed is there twice" {
  text = "root,underlying,deliverable,{each("root", "underlying", "deliverable")}\nACME1,ACME,150 ACME,BOLT\n"
  expect AdjustmentTable.from_csv(text) fails csv.ParseError { line: 1, kind: :duplicate_column }
}

test "a bad cell in a CSV table is refused, with its line and column" {
  (row, column) = each(
    ("acme2,ACME,150 ACME", "root"),
    ("ACME2, ACME,150 ACME", "underlying"),
    ("ACME2,ACME, ", "deliverable"),
  )

  text = "root,underlying,deliverable\nACME1,ACME,150 ACME\n{row}\n"
  expect (AdjustmentTable.from_csv(text) fails csv.RecordError(e))
    and e.line == 3
    and e.column == column
}

test "a row that's only nearly blank is refused, for its root, wherever that column is" {
  header = each("root,underlying,deliverable", "deliverable,underlying,root")
  row = each(" ,,", ",,150 ACME", ",ACME,")
  expect (AdjustmentTable.from_csv("{header}\n{row}\n") fails csv.RecordError(e))
    and e.line == 2
    and e.column == "root"
}
