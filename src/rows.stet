// One row of the desk's table, and what can be told from that row alone.

import ./deliverables { Deliverable, is_readable, name_in, part_texts, read_parts }
import ./symbols { Root }

// One row of the table. It mustn't opt in to csv.Csv, whose readers let ditto marks hide a row.
pub data Adjustment { root: Root, underlying: Root, deliverable: Deliverable }

// What a root's contracts are on, and what they deliver.
pub type Terms =
  | standard  // The root is its own underlying, and has the usual deliverable.
  | adjusted(Adjustment)  // If it's adjusted in place, the root is still its own underlying.
  | unlisted  // The root ends in a digit, but isn't in the table, so its underlying is unknown.

// Whether the deliverable is readable and names shares, but never the underlying's.
pub spec fn is_doubtful(row: Adjustment) -> Bool {
  is_readable(row.deliverable, row.underlying)
    and (any text in part_texts(row.deliverable) { name_in(text) != "USD" })
    and every text in part_texts(row.deliverable) { name_in(text) != row.underlying.bytes }
}

// The code for `is_doubtful`.
internal fn check_is_doubtful(row: Adjustment) -> Bool {
  claim result == is_doubtful(row)

  parts = read_parts(row.deliverable, row.underlying) else return false
  parts.any(part => part is :shares(_, _))
    and not parts.any(part => part is :shares(_, name) and name == row.underlying)
}
