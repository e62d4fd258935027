import ../tests/desk { merger, renamed, split }

const in_place = Adjustment { root: "ACME", underlying: "ACME", deliverable: "5400.00 USD" }

test "an adjusted root resolves to the underlying that the table names" {
  adjustments = AdjustmentTable.of([split, merger, renamed])
  expect adjustments.terms("ACME1") == :adjusted(split)
  expect adjustments.underlying("ACME1") == "ACME"
  expect adjustments.underlying("ACME2") == "BOLT"
  expect adjustments.underlying("OLDCO") == "BOLT"
}

test "a plain root is its own underlying" {
  adjustments = AdjustmentTable.of([split, merger])
  root: Root = each("ACME", "ACM", "ACMEX", "B2B")
  expect adjustments.terms(root) == :standard and adjustments.underlying(root) == root
}

test "a root with a digit that isn't listed borrows nothing from its siblings" {
  adjustments = AdjustmentTable.of([split, merger])
  root: Root = each("ACME3", "ACME0", "ACME11", "ACME01")
  expect adjustments.terms(root) == :unlisted and adjustments.underlying(root) is none
}

test "an empty table has no adjusted roots" {
  expect AdjustmentTable.of([]).terms("ACME") == :standard
  expect AdjustmentTable.of([]).terms("ACME1") == :unlisted
}

test "a root's rows have to agree" {
  expect AdjustmentTable.of([split, split]).terms("ACME1") == :adjusted(split)

  other = each(Adjustment { ..split, underlying: "BOLT" }, Adjustment { ..split, deliverable: "1" })
  expect AdjustmentTable.of([split, other]) fails :conflicting_rows("ACME1")
}

test "a row can't name a sibling, or any other adjusted root, as its underlying" {
  underlying: Root = each("ACME1", "ACME7", "ACME9", "OLDCO")
  row = Adjustment { root: "ACME9", underlying, deliverable: "100 ACME" }
  refusal = TableError.underlying_is_adjusted("ACME9", underlying)
  expect (AdjustmentTable.of([split, renamed, row]) fails e) and e == refusal
  expect (AdjustmentTable.of([row, split, renamed]) fails e) and e == refusal
}

test "a root may be adjusted in place, and be the underlying of other rows" {
  adjustments = AdjustmentTable.of(each([in_place, split, in_place], [split, split, in_place]))
  expect adjustments.terms("ACME") == :adjusted(in_place)
  expect adjustments.terms("ACME1") == :adjusted(split)
  expect adjustments.underlying(each("ACME", "ACME1")) == "ACME"
}

test "a row that's set takes the place of its root's old row, and of no other" {
  row = each(
    Adjustment { ..split, deliverable: "120 ACME" },
    Adjustment { ..split, underlying: "BOLT" },
    Adjustment { ..split, root: "ACME3" },
    Adjustment { ..renamed, underlying: "OLDCO" },
    Adjustment { ..renamed, root: "ZED" },
    in_place,
  )

  var adjustments = AdjustmentTable.of([split, merger, renamed])
  adjustments.set_row(row)
  others = [split, merger, renamed].filter(other => other.root != row.root)
  expect adjustments == AdjustmentTable.of(others + [row])
}

test "a row that's set can't name a sibling, or any other adjusted root, as its underlying" {
  root: Root = each("ACME1", "ACME9", "BOLT")
  underlying: Root = each("ACME1", "ACME7", "ACME9", "OLDCO")
  var adjustments = AdjustmentTable.of([split, renamed])
  expect (adjustments.set_row(Adjustment { root, underlying, deliverable: "100 ACME" }) fails e)
    and e == :underlying_is_adjusted(root, underlying)
  expect adjustments == AdjustmentTable.of([split, renamed])
}

test "a root can't be moved until no other row names it as an underlying" {
  rows: List<Adjustment> = each([split], [in_place, split])
  moved = Adjustment { root: "ACME", underlying: "BOLT", deliverable: "40 BOLT" }
  var adjustments = AdjustmentTable.of(rows)
  expect adjustments.set_row(moved) fails :move_is_blocked("ACME", "BOLT", "ACME1")
  expect adjustments == AdjustmentTable.of(rows)

  adjustments.set_row(Adjustment { ..split, underlying: "BOLT" })
  adjustments.set_row(moved)
  expect adjustments.underlying(each("ACME", "ACME1")) == "BOLT"
}

test "a row that's given directly may have a deliverable of several lines" {
  row = Adjustment { ..split, deliverable: "150 ACME\r\n310 USD" }
  expect AdjustmentTable.of([row]).terms("ACME1") == :adjusted(row)
}
