// A table that's read from CSV keeps the rules of any other.

import option_chain { AdjustmentTable, Root, TableError }

test "a CSV table can't name a sibling as an underlying" {
  text = "root,underlying,deliverable\nACME2,ACME1,150 ACME\n"
  expect AdjustmentTable.from_csv(text) fails TableError.underlying_is_adjusted("ACME2", "ACME1")
}

test "an underlying can't end in a digit, or have a row that names another company" {
  (rows, root, underlying) = each(
    ("ACME1,ACME1,150 ACME", "ACME1", "ACME1"),
    ("ACME,BOLT,40 BOLT\nACME1,ACME,60 BOLT", "ACME1", "ACME"),
    ("ACME,BOLT,40 BOLT\nBOLT,ACME,25 ACME", "ACME", "BOLT"),
  )

  refusal = TableError.underlying_is_adjusted(Root(root), Root(underlying))
  expect (AdjustmentTable.from_csv("root,underlying,deliverable\n{rows}") fails TableError(e))
    and e == refusal
}

test "a root can't be both adjusted in place and moved" {
  text = "root,underlying,deliverable\nACME,ACME,5400.00 USD\nACME,BOLT,40 BOLT"
  expect AdjustmentTable.from_csv(text) fails TableError.conflicting_rows("ACME")
}

test "a company whose root ends in a digit needs another name" {
  header = "root,underlying,deliverable"
  expect AdjustmentTable.from_csv("{header}\nK2,KTWO,100 K2").underlying("K2") == "KTWO"
  expect AdjustmentTable.from_csv("{header}\nK2,K2,100 K2") fails TableError.underlying_is_adjusted(
    "K2",
    "K2",
  )
}

test "a bad cell is reported before rows that disagree, and those before a sibling" {
  text = "root,underlying,deliverable\nACME2,ACME1,150 ACME\nBOLT1,BOLT,10 BOLT\nBOLT1,BOLT,20 BOLT"
  expect (AdjustmentTable.from_csv(text) fails e) and "{e}" == "BOLT1 has two rows that disagree"
  expect (AdjustmentTable.from_csv("{text}\nzed,ZED,1 ZED") fails e)
    and "{e}" == "root: must be a capital letter followed by capital letters and digits, on line 5"
}
