// The desk's table of adjusted roots, and what it means for any root.

import csv
import ./money { Money }
import ./rows { Adjustment, Terms, is_doubtful, check_is_doubtful }
import ./symbols { Root, Symbol }
import ./table_csv { cells_in, has_stray_comma, is_one_line, read_rows, spells_row }
import ./values { Prices, ValueTooLarge, WorthError, intrinsic_value_of, worth_of }

pub type TableError =
  | conflicting_rows(root: Root)
  | underlying_is_adjusted(root: Root, underlying: Root)
  | move_is_blocked(root: Root, underlying: Root, blocker: Root)  // only for a row that's given

pub TableError is Shown {
  fn text(self) -> Text {
    match self {
      :conflicting_rows(root) => "{root} has two rows that disagree"
      :underlying_is_adjusted(root, underlying) =>
        "{root} maps to {underlying}, which is an adjusted root and not an underlying"
      :move_is_blocked(root, underlying, blocker) =>
        "{root} can't move to {underlying} while {blocker}'s row names {root}, "
          + "so give {blocker} its new row first"
    }
  }
}

// The rule against siblings. A root can be an underlying unless it ends in a digit, or its own row
// puts it under another company. So it may have a row that adjusts it in place.
spec fn can_be_underlying(root: Root, own_row: Adjustment?) -> Bool {
  not '0' <= root[root.size - 1] <= '9' and if own_row is some(row) { row.underlying == root }
}

// The code for `can_be_underlying`.
fn check_can_be_underlying(root: Root, own_row: read Adjustment?) -> Bool {
  claim result == can_be_underlying(root, own_row)

  if own_row is some(row) and row.underlying != root { return false }
  not ends_in_digit(root)
}

fn ends_in_digit(root: Root) -> Bool {
  claim result == ('0' <= root[root.size - 1] <= '9')

  root[root.size - 1].is_digit()
}

pub type AdjustmentTable { by_root: Map<Root, Adjustment> }
  claim every root, row in @by_root {
    row.root == root and can_be_underlying(row.underlying, @by_root.get(row.underlying))
  }

// Makes a table from its rows, which can be in any order. A row may be repeated exactly.
pub fn AdjustmentTable.of(rows: [Adjustment]) -> AdjustmentTable fails TableError {
  claim succeeds == every row in rows {
    can_be_underlying(row.underlying, rows.first_where(other => other.root == row.underlying))
      and every other in rows {
        if other.root == row.root { other == row }
      }
  }

  claim if succeeds {
    every row in rows { result.terms(row.root) == :adjusted(row) }
  }

  claim if succeeds {
    every root: Root {
      if result.terms(root) is :adjusted(row) { rows.has(row) }
    }
  }

  var by_root = Map<Root, Adjustment>()
  for at, row in rows {
    invariant every done in rows[..at] { by_root.get(done.root) == done }
    invariant every root, kept in by_root { kept.root == root and rows.has(kept) }

    if by_root.get(row.root) is some(earlier) and earlier != row {
      fail :conflicting_rows(row.root)
    }

    by_root[row.root] = row
  }

  // Such a row would file one root under its sibling, and following it onward would be a guess.
  for at, row in rows {
    invariant every done in rows[..at] {
      can_be_underlying(done.underlying, by_root.get(done.underlying))
    }

    if not check_can_be_underlying(row.underlying, by_root.get(row.underlying)) {
      fail :underlying_is_adjusted(row.root, row.underlying)
    }
  }

  AdjustmentTable { by_root }
}

pub fn AdjustmentTable.terms(self, root: Root) -> Terms {
  claim match result {
    :standard => not '0' <= root[root.size - 1] <= '9'
    :adjusted(row) => row.root == root
    :unlisted => '0' <= root[root.size - 1] <= '9'
  }

  if @by_root.get(root) is some(row) { return :adjusted(row) }

  // Dropping the digit would be a guess, since a merger can move a root to another company.
  if ends_in_digit(root) { :unlisted } else { :standard }
}

// Returns none if the root is unlisted.
pub fn AdjustmentTable.underlying(self, root: Root) -> Root? {
  claim if result is some(underlying) { can_be_underlying(underlying, @by_root.get(underlying)) }

  match @terms(root) {
    :standard => root
    :adjusted(row) => row.underlying
    :unlisted => none
  }
}

// Puts a row in place of any that its root had. It fails, and changes nothing, if `of` would refuse
// the table that this makes.
internal fn AdjustmentTable.set_row(edit self, take row: Adjustment) fails TableError {
  claim succeeds == (old self).has_room_for(row)
  claim if fails reason { (old self).is_reason_to_refuse(row, reason) }
  claim if fails { identical(self, old self) }
  claim if succeeds {
    every root: Root {
      @terms(root) == if root == row.root { :adjusted(row) } else { (old self).terms(root) }
    }
  }

  if not @can_be_underlying_after(row, row.underlying) {
    fail :underlying_is_adjusted(row.root, row.underlying)
  }

  // If its root can't be an underlying any more, a row that names it would be left under a sibling.
  if not @can_be_underlying_after(row, row.root) and @first_other_under(row.root) is some(blocker) {
    fail :move_is_blocked(row.root, row.underlying, blocker)
  }

  @by_root[row.root] = row
}

// Whether a root could be an underlying, once the table had been given `row`.
fn AdjustmentTable.can_be_underlying_after(self, row: Adjustment, root: Root) -> Bool {
  own_row: read Adjustment? = if root == row.root { row } else { @by_root.get(root) }
  check_can_be_underlying(root, own_row)
}

// Finds the first by name of the other roots whose rows name this one as their underlying.
fn AdjustmentTable.first_other_under(self, underlying: Root) -> Root? {
  // Most roots that get a row can't be an underlying, so they're spared the search.
  if not check_can_be_underlying(underlying, @by_root.get(underlying)) { return none }

  var first: Root? = none
  for root, row in @by_root {
    invariant if first is some(found) { found != underlying and @underlying(found) == underlying }
    invariant every done, kept in @by_root {
      if not _rest.has(done) and kept.underlying == underlying and done != underlying {
        first is some(found) and found <= done
      }
    }

    if row.underlying != underlying or root == underlying { continue }
    if first is some(found) and found < root { continue }
    first = root
  }

  first
}

// The row that a root would have, once the table had been given `row`.
spec fn AdjustmentTable.row_after(self, row: Adjustment, root: Root) -> Adjustment? {
  if root == row.root { row } else { @by_root.get(root) }
}

// Whether the table would keep the rule against siblings if it were given this row.
pub spec fn AdjustmentTable.has_room_for(self, row: Adjustment) -> Bool {
  every root: Root {
    if @row_after(row, root) is some(kept) {
      can_be_underlying(kept.underlying, @row_after(row, kept.underlying))
    }
  }
}

// Whether this reason for refusing the row is true of the table, and is the first that applies.
pub spec fn AdjustmentTable.is_reason_to_refuse(self, row: Adjustment, reason: TableError) -> Bool {
  names_a_sibling = not can_be_underlying(row.underlying, @row_after(row, row.underlying))
  match reason {
    :conflicting_rows(_) => false
    :underlying_is_adjusted(root, underlying) =>
      root == row.root and underlying == row.underlying and names_a_sibling
    :move_is_blocked(root, underlying, blocker) => root == row.root
      and underlying == row.underlying
      and underlying != root
      and not names_a_sibling
      and @is_first_under(blocker, root)
  }
}

// Whether `first` is the first by name of the other roots whose rows name this underlying.
spec fn AdjustmentTable.is_first_under(self, first: Root, underlying: Root) -> Bool {
  first != underlying and @underlying(first) == underlying and every root: Root {
    if root != underlying and @underlying(root) == underlying { first <= root }
  }
}

// The rest of this file passes a call on to table_csv.stet, rows.stet or values.stet, which do the
// work. Only this module can give the table a method.

// Reads a table whose header names the columns root, underlying and deliverable. Any other
// columns are ignored. A table is refused if any of its cells spans lines, or if the cell after a
// deliverable reads as one too.
pub fn AdjustmentTable.from_csv(text: Str) -> AdjustmentTable
    fails TableError | csv.ParseError | csv.RecordError {
  // No line is hidden inside a cell, even in the header or in a column that's ignored.
  spec sheet = cells_in(text)
  claim if succeeds {
    every cells in sheet { is_one_line(cells) }
  }

  // Nothing that reads as the rest of a deliverable is left behind in the next cell.
  claim if succeeds {
    every at in 1..sheet.size { not has_stray_comma(sheet[0], sheet[at]) }
  }

  // The table has the row on each line, and no others.
  claim if succeeds {
    every at in 1..sheet.size {
      any row: Adjustment {
        spells_row(sheet, at, row) and result.terms(row.root) == :adjusted(row)
      }
    }
  }

  claim if succeeds {
    every root: Root {
      if result.terms(root) is :adjusted(row) {
        any at in 1..sheet.size { spells_row(sheet, at, row) }
      }
    }
  }

  AdjustmentTable.of(read_rows(text))
}

internal fn AdjustmentTable.doubtful_rows(self) -> List<Adjustment> {
  claim every at in 1..result.size { result[at - 1].root < result[at].root }
  claim every row: Adjustment {
    result.has(row) == (@terms(row.root) == :adjusted(row) and is_doubtful(row))
  }

  @by_root.values().filter(row => check_is_doubtful(row)).sorted_by(row => row.root)
}

// Returns what one of the root's contracts delivers: its cash, plus its shares at their prices.
pub fn AdjustmentTable.worth(self, root: Root, prices: Prices) -> Money fails WorthError {
  worth_of(root, @terms(root), prices)
}

// Returns what exercising the contract gains, or zero. Exercising costs 100 times the strike.
pub fn AdjustmentTable.intrinsic_value(self, symbol: Symbol, prices: Prices) -> Money
    fails WorthError | ValueTooLarge {
  intrinsic_value_of(symbol, @worth(symbol.root, prices))
}
