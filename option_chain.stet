// Parses a desk's option symbols, and groups them into chains.

pub module

must be proved
must not panic
must terminate

// To read src/, go down this list. Each module imports only from those above it.
//   strikes       how a strike is spelled
//   symbols       how a contract is spelled
//   money         amounts in tenths of a cent
//   deliverables  what a contract delivers, read as cash and shares
//   rows          one row of the desk's table
//   table_csv     reading rows from CSV
//   values        worths and intrinsic values
//   adjustments   the table, and its rule against siblings
//   chains        one root's contracts
//   books         all of the desk's chains
//   protocol      what the feed says on the wire

import grants
import ./src/adjustments
import ./src/books
import ./src/chains
import ./src/deliverables
import ./src/money
import ./src/protocol
import ./src/rows
import ./src/strikes
import ./src/symbols
import ./src/values

pub type Symbol = symbols.Symbol
pub type SymbolError = symbols.SymbolError
pub type Root = symbols.Root
pub type Side = symbols.Side
pub type Strike = strikes.Strike

pub type AdjustmentTable = adjustments.AdjustmentTable
pub type Adjustment = rows.Adjustment
pub type Deliverable = deliverables.Deliverable
pub type Terms = rows.Terms
pub type TableError = adjustments.TableError

pub type Book = books.Book
pub type Reject = books.Reject
pub type UnvaluedChain = books.UnvaluedChain
pub type Chain = chains.Chain
pub type Pair = chains.Pair
pub type PairCount = chains.PairCount

pub type Money = money.Money
pub type Prices = values.Prices
pub type WorthError = values.WorthError
pub type ValueTooLarge = values.ValueTooLarge

pub type FeedError = protocol.FeedError

// Formats a strike as a symbol does, so 42_500 is "42.500".
pub fn strike_text(strike: Strike) -> Text {
  claim result.bytes == strikes.strike_spelling(strike)

  strikes.strike_text(strike)
}

// The program calls `subscribe` itself, and passes the answer to `symbols_in`. If this package made
// a call that dials, its users would have to trust it with all of their rights.
pub port QuoteFeed {
  // Asks the feed for all of its symbols.
  subscribe(feed: grants.Peer) dials feed within forever -> listed(List<Text>) | failed(FeedError)
}

// Returns the feed's whole listing, or fails. It never returns part of one.
pub fn symbols_in(take answer: QuoteFeed.subscribe) -> List<Text> fails FeedError {
  claim if old answer is :listed(symbols) { succeeds and result == symbols } else { fails }

  match take answer {
    :listed(symbols) => symbols
    :failed(reason) => fail reason
    :timed_out => fail :timed_out
    :canceled => fail :canceled
    :malformed => fail :cut_off
  }
}

// The real feed. It gives up if connecting takes `idle_timeout`, or the feed is silent that long.
// It refuses a listing of more than `max_lines` lines before END, or `max_bytes` bytes in all.
pub data NetworkFeed {
  idle_timeout: Duration = 30s,
  max_lines: Size = 5_000_000,    // A whole market is about 1.5 million lines,
  max_bytes: Size = 200_000_000,  // and 40 MB.
}

pub NetworkFeed is QuoteFeed {
  fn subscribe(self, feed: grants.Peer) -> QuoteFeed.subscribe uses network, tasks {
    claim if result is :listed(symbols) {
      protocol.is_all_that_was_read(symbols) and symbols.size <= @max_lines
    }

    limits = protocol.Limits {
      idle_timeout: @idle_timeout,
      max_lines: @max_lines,
      max_bytes: @max_bytes,
    }

    :listed(protocol.fetch_listing(feed, limits) catch reason { return :failed(reason) })
  }
}
