import ../tests/desk { merger, renamed, split }

const in_place = Adjustment { root: "ACME", underlying: "ACME", deliverable: "5400.00 USD" }

test "an adjusted root resolves to the underlying that the table names" {
  adjustments = AdjustmentTable.of([split, merger, renamed])
  expect adjustments.terms("ACME1") == :adjusted(split)
  expect adjustments.underlying("ACME1") == "ACME"
  expect adjustments.underlying("ACME2") == "BOLT"
  expect adjustments.underlying("OLDCO") == "BOLT"
}

test "a plain root is its own underlying" {
  adjustments = AdjustmentTable.of([split, merger])
  root: Root = each("ACME", "ACM", "ACMEX", "B2B")
  expect adjustments.terms(root) == :standard and adjustments.underlying(root) == root
}

test "a root with a digit that isn't listed borrows nothing from its siblings" {
  adjustments = AdjustmentTable.of([split, merger])
  root: Root = each("ACME3", "ACME0", "ACME11", "ACME01")
  expect adjustments.terms(root) == :unlisted and adjustments.underlying(root) is none
}

test "an empty table has no adjusted roots" {
  expect AdjustmentTable.of([]).terms("ACME") == :standard
  expect AdjustmentTable.of([]).terms("ACME1") == :unlisted
}

test "a root's rows have to agree" {
  expect AdjustmentTable.of([split, split]).terms("ACME1") == :adjusted(split)

  other = each(Adjustment { ..split, underlying: "BOLT" }, Adjustment { ..split, deliverable: "1" })
  expect AdjustmentTable.of([split, other]) fails :conflicting_rows("ACME1")
}

test "a row can't name a sibling, or any other adjusted root, as its underlying" {
  underlying: Root = each("ACME1", "ACME7", "ACME9", "OLDCO")
  row = Adjustment { root: "ACME9", underlying, deliverable: "100 ACME" }
  refusal = TableError.underlying_is_adjusted("ACME9", underlying)
  expect (AdjustmentTable.of([split, renamed, row]) fails e) and e == refusal
  expect (AdjustmentTable.of([row, split, renamed]) fails e) and e == refusal
}

test "a root may be adjusted in place, and be the underlying of other rows" {
  adjustments = AdjustmentTable.of(each([in_place, split, in_place], [split, split, in_place]))
  expect adjustments.terms("ACME") == :adjusted(in_place)
  expect adjustments.terms("ACME1") == :adjusted(split)
  expect adjustments.underlying(each("ACME", "ACME1")) == "ACME"
}

test "a row that's set takes the place of its root's old row, and of no other" {
  row = each(
    Adjustment { ..split, deliverable: "120 ACME" },
    Adjustment { ..split, underlying: "BOLT" },
    Adjustment { ..split, root: "ACME3" },
    Adjustment { ..renamed, underlying: "OLDCO" },
    Adjustment { ..renamed, root: "ZED" },
    in_place,
  )

  var adjustments = AdjustmentTable.of([split, merger, renamed])
  adjustments.set_row(row)
  others = [split, merger, renamed].filter(other => other.root != row.root)
  expect adjustments == AdjustmentTable.of(others + [row])
}

test "a row that's set can't name a sibling, or any other adjusted root, as its underlying" {
  root: Root = each("ACME1", "ACME9", "BOLT")
  underlying: Root = each("ACME1", "ACME7", "ACME9", "OLDCO")
  var adjustments = AdjustmentTable.of([split, renamed])
  expect (adjustments.set_row(Adjustment { root, underlying, deliverable: "100 ACME" }) fails e)
    and e == :underlying_is_adjusted(root, underlying)
  expect adjustments == AdjustmentTable.of([split, renamed])
}

test "a root can't be moved until no other row names it as an underlying" {
  rows: List<Adjustment> = each([split], [in_place, split])
  moved = Adjustment { root: "ACME", underlying: "BOLT", deliverable: "40 BOLT" }
  var adjustments = AdjustmentTable.of(rows)
  expect adjustments.set_row(moved) fails :move_is_blocked("ACME", "BOLT", "ACME1")
  expect adjustments == AdjustmentTable.of(rows)

  adjustments.set_row(Adjustment { ..split, underlying: "BOLT" })
  adjustments.set_row(moved)
  expect adjustments.underlying(each("ACME", "ACME1")) == "BOLT"
}

test "a table is read from CSV" {
  adjustments = AdjustmentTable.from_csv("""
    root,note,deliverable,underlying
    ACME1,3-for-2 split,150 ACME,ACME

    ACME2,merger,"40 BOLT, 310 USD",BOLT
    """)

  expect adjustments.terms("ACME1") == :adjusted(split)
  expect adjustments.terms("ACME2")
    == :adjusted(Adjustment { ..merger, deliverable: "40 BOLT, 310 USD" })
}

test "a line of commas is skipped, even above the header or with too few commas" {
  text = each(
    ",,\nroot,underlying,deliverable\nACME1,ACME,150 ACME\n",
    "root,underlying,deliverable,note\n,,\nACME1,ACME,150 ACME,split\n",
  )

  expect AdjustmentTable.from_csv(text).terms("ACME1") == :adjusted(split)
}

test "a CSV table's other columns may share a name" {
  text = "root,note,underlying,note,deliverable\nACME1,split,ACME,3 for 2,150 ACME\n"
  expect AdjustmentTable.from_csv(text).terms("ACME1") == :adjusted(split)
}

test "a CSV table with only its header is empty" {
  expect AdjustmentTable.from_csv("root,underlying,deliverable\r\n").terms("ACME1") == :unlisted
}

test "a bad cell in a CSV table is refused, with its line and column" {
  (row, column) = each(
    ("acme2,ACME,150 ACME", "root"),
    ("ACME2, ACME,150 ACME", "underlying"),
    ("ACME2,ACME, ", "deliverable"),
  )

  text = "root,underlying,deliverable\nACME1,ACME,150 ACME\n{row}\n"
  expect (AdjustmentTable.from_csv(text) fails csv.RecordError(e))
    and e.line == 3
    and e.column == column
}

test "ditto marks can't hide a row, whether or not their column is used" {
  (lines, column) = each(
    (
      """
        root,underlying,deliverable,note
        ACME2,BOLT,40 BOLT,merger
        ACME3,BOLT,60 BOLT,"
        OLDCO,BOLT,25 BOLT,"
        """,
      4,
    ),
    ("root,underlying,deliverable\nACME2,BOLT,40 BOLT\nACME3,BOLT,\"\nOLDCO,BOLT,\"", 3),
  )

  text = "{lines}{each("", "\n")}".replace("\n", each("\n", "\r\n"))
  expect (AdjustmentTable.from_csv(text) fails e)
    and "{e}" == "column {column}: a cell can't span lines, on line 3"
}

test "ditto marks are refused in the first row too" {
  text = "root,underlying,deliverable\nACME1,ACME,\"\nOLDCO,BOLT,\"\n"
  expect (AdjustmentTable.from_csv(text) fails e)
    and "{e}" == "column 3: a cell can't span lines, on line 2"
}

test "a cell of the header can't span lines" {
  text = "\nroot,underlying,deliverable,\"desk\nnote\"\nACME1,ACME,150 ACME,split\n"
  expect (AdjustmentTable.from_csv(text) fails e)
    and "{e}" == "column 4: a cell can't span lines, on line 2"
}

test "a quoted cell on one line keeps its commas and doubled quotes" {
  text = "root,underlying,deliverable\nACME1,ACME,\"1,500 ACME \"\"new\"\"\"\n"
  expect AdjustmentTable.from_csv(text).terms("ACME1")
    == :adjusted(Adjustment { ..split, deliverable: `1,500 ACME "new"` })
}

test "a row that's given directly may have a deliverable of several lines" {
  row = Adjustment { ..split, deliverable: "150 ACME\r\n310 USD" }
  expect AdjustmentTable.of([row]).terms("ACME1") == :adjusted(row)
}

test "a CSV table that's empty or lacks a column is refused" {
  text = each("", "root,underlying\nACME1,ACME\n", "ACME1,ACME,150 ACME\n")
  expect AdjustmentTable.from_csv(text) fails _
}

test "a CSV table can't name a sibling as an underlying" {
  text = "root,underlying,deliverable\nACME2,ACME1,150 ACME\n"
  expect AdjustmentTable.from_csv(text) fails TableError.underlying_is_adjusted("ACME2", "ACME1")
}

test "an underlying can't end in a digit, or have a row that names another company" {
  (rows, root, underlying) = each(
    ("ACME1,ACME1,150 ACME", "ACME1", "ACME1"),
    ("ACME,BOLT,40 BOLT\nACME1,ACME,60 BOLT", "ACME1", "ACME"),
    ("ACME,BOLT,40 BOLT\nBOLT,ACME,25 ACME", "ACME", "BOLT"),
  )

  refusal = TableError.underlying_is_adjusted(Root(root), Root(underlying))
  expect (AdjustmentTable.from_csv("root,underlying,deliverable\n{rows}") fails TableError(e))
    and e == refusal
}

test "a root can't be both adjusted in place and moved" {
  text = "root,underlying,deliverable\nACME,ACME,5400.00 USD\nACME,BOLT,40 BOLT"
  expect AdjustmentTable.from_csv(text) fails TableError.conflicting_rows("ACME")
}

test "a company whose root ends in a digit needs another name" {
  header = "root,underlying,deliverable"
  expect AdjustmentTable.from_csv("{header}\nK2,KTWO,100 K2").underlying("K2") == "KTWO"
  expect AdjustmentTable.from_csv("{header}\nK2,K2,100 K2") fails TableError.underlying_is_adjusted(
    "K2",
    "K2",
  )
}

test "a bad cell is reported before rows that disagree, and those before a sibling" {
  text = "root,underlying,deliverable\nACME2,ACME1,150 ACME\nBOLT1,BOLT,10 BOLT\nBOLT1,BOLT,20 BOLT"
  expect (AdjustmentTable.from_csv(text) fails e) and "{e}" == "BOLT1 has two rows that disagree"
  expect (AdjustmentTable.from_csv("{text}\nzed,ZED,1 ZED") fails e)
    and "{e}" == "root: must be a capital letter followed by capital letters and digits, on line 5"
}
