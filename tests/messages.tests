// What a person reads when something is refused.

import option_chain { FeedError, SymbolError, TableError, ValueTooLarge, WorthError, strike_text }

test "each reason for a reject names the part that's wrong" {
  (reason, part) = each(
    (SymbolError.missing_part, "ROOT:EXPIRY:SIDE:STRIKE"),
    (SymbolError.bad_root, "the root"),
    (SymbolError.bad_expiry, "the expiry"),
    (SymbolError.bad_side, "the side"),
    (SymbolError.bad_strike, "as in {strike_text(42_500)}"),
    (SymbolError.strike_too_large, "don't fit"),
  )

  expect reason.text().contains(part)
}

test "a refused table names the row to mend" {
  expect TableError.conflicting_rows("ACME1").text() == "ACME1 has two rows that disagree"
  expect TableError.underlying_is_adjusted("ACME2", "ACME1").text()
    == "ACME2 maps to ACME1, which is an adjusted root and not an underlying"
}

test "a failed subscription says what happened" {
  expect FeedError.unreachable(:refused(:no_such_host)).text()
    == "couldn't reach the quote feed: no such host"
  expect FeedError.cut_off.text() == "the quote feed's listing was cut off"
  expect FeedError.timed_out.text() == "the quote feed didn't answer in time"
  expect FeedError.canceled.text() == "the subscription was canceled"
  expect FeedError.too_many_lines(5).text()
    == "the quote feed listed more than 5 lines, which is NetworkFeed's max_lines"
  expect FeedError.too_many_bytes(5).text()
    == "the quote feed sent more than 5 bytes, which is NetworkFeed's max_bytes"
}

test "a root that has no worth says why" {
  expect WorthError.unlisted.text() == "the root isn't in the table, so its deliverable is unknown"
  expect WorthError.unreadable_deliverable.text()
    == "the deliverable can't be read as shares and cash"
  expect WorthError.missing_price("ACME").text() == "there's no price for ACME"
  expect WorthError.worth_too_large.text()
    == "the root's worth in tenths of a cent doesn't fit in 63 bits"
}

test "a value that's too large says so" {
  expect ValueTooLarge {}.text() == "the intrinsic value in tenths of a cent doesn't fit in 63 bits"
}
