// The rows, the table, the book and the prices that the tests share.
//
// Each subject has a folder here: books, csv, feed and values. The tests of a single module are
// beside it in src/, and the scripts that run whole programs are in test/.

import grants
import option_chain {
  Adjustment, AdjustmentTable, Book, Chain, Deliverable, Money, Prices, QuoteFeed, Root, symbols_in,
}
import time { Date }

pub const january = Date { year: 2027, month: 1, day: 15 }

// The usual table's rows.
pub const split = row_of("ACME1", "ACME", "150 ACME")
pub const merger = row_of("ACME2", "BOLT", "40 BOLT + 310.00 USD")
pub const renamed = row_of("OLDCO", "BOLT", "25 BOLT")

pub const usual_prices: Prices = Map.of_pairs([("ACME", 30_000), ("BOLT", 7125)])
pub const no_prices: Prices = Map()

// The usual prices, with one added or changed.
pub fn prices_with(name: Root, price: Money) -> Prices {
  var prices = usual_prices
  prices[name] = price
  prices
}

// The usual table, and any other lines of CSV.
pub fn table_with(rows: Str = "") -> AdjustmentTable {
  AdjustmentTable.from_csv("""
    root,underlying,deliverable
    ACME1,ACME,150 ACME
    ACME2,BOLT,40 BOLT + 310.00 USD
    OLDCO,BOLT,25 BOLT
    {rows}
    """)
}

pub fn book_with(adjustments: AdjustmentTable) -> Book {
  Book.of(adjustments, symbols_in(QuoteFeed.subscribe(grants.fake_peer())))
}

pub fn usual_book() -> Book { book_with(table_with()) }

pub fn row_of(root: Root, underlying: Root, deliverable: Deliverable) -> Adjustment {
  Adjustment { root, underlying, deliverable }
}

pub fn chain_of(book: Book, root: Root) -> Chain {
  book.chain(root) else panic("the root has contracts")
}

pub fn roots_under(book: Book, underlying: Root) -> List<Root> {
  book.chains_under(underlying).map(chain => chain.root)
}
