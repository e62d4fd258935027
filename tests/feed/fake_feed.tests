// Uses the fake feed as a user's tests would.

import grants
import option_chain {
  AdjustmentTable, Book, FakeFeed, FeedError, QuoteFeed, sample_adjustments, sample_symbols,
  symbols_in,
}
import tasks
import ../desk { roots_under }

fn subscribe() -> List<Text> { symbols_in(QuoteFeed.subscribe(grants.fake_peer())) }

test "the fake feed has adjusted, unlisted and bad symbols" with option_chain {
  book = Book.of(AdjustmentTable.of(sample_adjustments), subscribe())
  expect roots_under(book, "ACME") == ["ACME", "ACME1"]
  expect roots_under(book, "BOLT") == ["ACME2", "BOLT", "OLDCO"]
  expect book.unlisted_chains().map(chain => chain.root) == ["ACME3"]
  expect book.rejects.map(reject => reject.reason) == [:bad_expiry]
}

test "a test can choose the symbols" with option_chain, QuoteFeed = FakeFeed { symbols: ["x"] } {
  expect subscribe() == ["x"]
}

test "a test can make the feed fail" with QuoteFeed = FakeFeed {} {
  failure: FeedError = each(
    :unreachable(:denied),
    :cut_off,
    :timed_out,
    :canceled,
    :too_many_lines(9),
    :too_many_bytes(9),
  )
  QuoteFeed.failure = failure
  expect (subscribe() fails reason) and reason == failure
}

test "a call that broke gives no symbols" with option_chain {
  QuoteFeed.subscribe.answer_next(:malformed)
  expect subscribe() fails :cut_off
}

test "a call that was canceled gives no symbols" with option_chain {
  QuoteFeed.subscribe.answer_next(:canceled)
  expect subscribe() fails :canceled
}

test "tasks that subscribe at once each get the whole listing or none" with option_chain {
  listings = simulate(() => tasks.map_index(3, _ => some(subscribe()) catch _ { none }))
  expect listings.all(listing => listing is none or listing == sample_symbols)
}
