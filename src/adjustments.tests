const split = Adjustment { root: "ACME1", underlying: "ACME", deliverable: "150 ACME" }
const merger = Adjustment { root: "ACME2", underlying: "BOLT", deliverable: "40 BOLT + 310 USD" }
const renamed = Adjustment { root: "OLDCO", underlying: "BOLT", deliverable: "25 BOLT" }

test "an adjusted root resolves to the underlying that the table names" {
  adjustments = AdjustmentTable.of([split, merger, renamed])
  expect adjustments.terms("ACME1") == :adjusted(split)
  expect adjustments.underlying("ACME1") == "ACME"
  expect adjustments.underlying("ACME2") == "BOLT"
  expect adjustments.underlying("OLDCO") == "BOLT"
}

test "a plain root is its own underlying" {
  adjustments = AdjustmentTable.of([split, merger])
  root: Root = each("ACME", "ACM", "ACMEX", "B2B")
  expect adjustments.terms(root) == :standard and adjustments.underlying(root) == root
}

test "a root with a digit that isn't listed borrows nothing from its siblings" {
  adjustments = AdjustmentTable.of([split, merger])
  root: Root = each("ACME3", "ACME0", "ACME11", "ACME01")
  expect adjustments.terms(root) == :unlisted and adjustments.underlying(root) is none
}

test "an empty table has no adjusted roots" {
  expect AdjustmentTable.of([]).terms("ACME") == :standard
  expect AdjustmentTable.of([]).terms("ACME1") == :unlisted
}

test "a root's rows have to agree" {
  expect AdjustmentTable.of([split, split]).terms("ACME1") == :adjusted(split)

  other = each(Adjustment { ..split, underlying: "BOLT" }, Adjustment { ..split, deliverable: "1" })
  expect AdjustmentTable.of([split, other]) fails :conflicting_rows("ACME1")
}

test "a row can't name a sibling, or any other adjusted root, as its underlying" {
  underlying: Root = each("ACME1", "ACME7", "ACME9", "OLDCO")
  row = Adjustment { root: "ACME9", underlying, deliverable: "100 ACME" }
  refusal = TableError.underlying_is_adjusted("ACME9", underlying)
  expect (AdjustmentTable.of([split, renamed, row]) fails e) and e == refusal
  expect (AdjustmentTable.of([row, split, renamed]) fails e) and e == refusal
}
