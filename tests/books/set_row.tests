// Giving a book one row.

import option_chain {
  Adjustment, AdjustmentTable, Book, Chain, Pair, QuoteFeed, Root, Symbol, TableError,
  UnvaluedChain,
}
import ../desk {
  book_with, chain_of, january, no_prices, roots_under, row_of, table_with, usual_book,
  usual_prices,
}

with option_chain

fn contracts_in(chain: Chain) -> List<Symbol> {
  pairs = chain.expiries().flat_map(expiry => chain.pairs(expiry))
  pairs.filter_map(pair => pair.call) + pairs.filter_map(pair => pair.put)
}

// Every chain that the book lists, with the underlying that it's listed under.
fn listing(book: Book) -> List<(Root?, Chain)> {
  var listed = List<(Root?, Chain)>()
  for underlying in book.underlyings() {
    for chain in book.chains_under(underlying) { listed.push((underlying, chain)) }
  }

  for chain in book.unlisted_chains() { listed.push((none, chain)) }
  listed
}

fn refusal_of(edit book: Book, row: Adjustment) -> Text? {
  book.set_row(row) catch reason { return "{reason}" }
  none
}

fn expect_as_it_was(book: Book) {
  usual = usual_book()
  expect book.adjustments == usual.adjustments and book.rejects == usual.rejects
  expect book.underlyings() == usual.underlyings() and listing(book) == listing(usual)
}

test "an unlisted root joins its underlying, in this book alone" {
  adjustments = table_with()
  earlier = book_with(adjustments)
  var book = book_with(adjustments)
  book.set_row(row_of("ACME3", "ACME", "200 ACME"))
  expect roots_under(book, "ACME") == ["ACME", "ACME1", "ACME3"]
  expect book.unlisted_chains().is_empty() and book.unvalued_chains(usual_prices).is_empty()
  expect chain_of(book, "ACME3").worth(usual_prices) == 6_000_000

  call = Symbol.parse("ACME3:2027-01-15:C:40.000")
  expect book.adjustments.intrinsic_value(call, usual_prices) == 2_000_000
  expect listing(book).sum(((_, chain)) => contracts_in(chain).size) == 12
  expect book.rejects.size == 1 and book.rejects == earlier.rejects
  expect earlier.unlisted_chains().map(chain => chain.root) == ["ACME3"]
  expect adjustments.terms("ACME3") == :unlisted
  expect QuoteFeed.subscribe.calls.size == 2
}

test "a root's worth, ladder and intrinsic values follow its new row" {
  var book = usual_book()
  expect chain_of(book, "ACME1").ladder(january, usual_prices, 0).map(pair => pair.strike)
    == [42_500]

  book.set_row(row_of("ACME1", "ACME", "120 ACME"))
  chain = chain_of(book, "ACME1")
  expect chain.worth(usual_prices) == 3_600_000
  expect chain.ladder(january, usual_prices, 0).map(pair => pair.strike) == [40_000]

  put = Symbol.parse("ACME1:2027-01-15:P:42.500")
  expect book.adjustments.intrinsic_value(put, usual_prices) == 650_000
  expect chain_of(book, "ACME").worth(usual_prices) == 3_000_000
}

test "a chain moves to another underlying, and a later put joins its call" {
  var book = usual_book()
  book.set_row(row_of("ACME2", "ACME", "40 ACME"))
  expect roots_under(book, "ACME") == ["ACME", "ACME1", "ACME2"]
  expect roots_under(book, "BOLT") == ["BOLT", "OLDCO"]
  expect chain_of(book, "ACME2").worth(usual_prices) == 1_200_000

  call = Symbol.parse("ACME2:2027-01-15:C:40.000")
  put = Symbol.parse("ACME2:2027-01-15:P:40.000")
  book.add(put.text())
  expect chain_of(book, "ACME2").pairs(january) == [Pair { strike: 40_000, call, put }]
}

test "an underlying is listed only while it has a chain" {
  var book = usual_book()
  book.set_row(row_of("ACME3", "ZED", "50 ZED"))
  expect book.underlyings() == ["ACME", "BOLT", "ZED"]
  expect book.unvalued_chains(usual_prices)
    == [UnvaluedChain { root: "ACME3", reason: :missing_price("ZED") }]

  book.set_row(row_of("ACME3", "BOLT", "50 BOLT"))
  expect book.underlyings() == ["ACME", "BOLT"]
  expect roots_under(book, "BOLT") == ["ACME2", "ACME3", "BOLT", "OLDCO"]
  expect chain_of(book, "ACME3").worth(usual_prices) == 356_250
}

test "a standard root is adjusted in place, and lends nothing to its sibling" {
  var book = usual_book()
  row = row_of("ACME", "ACME", "5400.00 USD")
  book.set_row(row)
  expect roots_under(book, "ACME") == ["ACME", "ACME1"]

  chain = chain_of(book, "ACME")
  expect chain.terms == :adjusted(row) and chain.worth(usual_prices) == 5_400_000
  expect contracts_in(chain).size == 4
  expect contracts_in(chain) == contracts_in(chain_of(usual_book(), "ACME"))
  expect chain_of(book, "ACME1").worth(usual_prices) == 4_500_000
}

test "a standard root moves to another company" {
  var book = usual_book()
  book.add("ZED:2027-01-15:C:5.000")
  expect book.underlyings() == ["ACME", "BOLT", "ZED"]

  book.set_row(row_of("ZED", "BOLT", "30 BOLT"))
  expect book.underlyings() == ["ACME", "BOLT"]
  expect roots_under(book, "BOLT") == ["ACME2", "BOLT", "OLDCO", "ZED"]
  expect chain_of(book, "ZED").worth(usual_prices) == 213_750
}

test "a row makes no chain until its root has a contract" {
  var book = usual_book()
  row = row_of("YAK1", "YAK", "10 YAK")
  book.set_row(row)
  expect book.underlyings() == ["ACME", "BOLT"] and book.chain("YAK1") is none

  book.add("YAK1:2027-01-15:C:5.000")
  expect book.underlyings() == ["ACME", "BOLT", "YAK"]
  expect book.chains_under("YAK").map(chain => (chain.root, chain.terms))
    == [("YAK1", :adjusted(row))]
}

test "the same row changes nothing, and an unreadable one is kept as it came" {
  var book = usual_book()
  book.set_row(row_of("OLDCO", "BOLT", "25 BOLT"))
  expect_as_it_was(book)

  row = row_of("ACME3", "ACME", "150 ACME and cash")
  book.set_row(row)
  expect roots_under(book, "ACME") == ["ACME", "ACME1", "ACME3"]
  expect chain_of(book, "ACME3").terms == :adjusted(row)
  expect book.unvalued_chains(usual_prices)
    == [UnvaluedChain { root: "ACME3", reason: :unreadable_deliverable }]
}

test "a row that would put a root under a sibling is refused, and changes nothing" {
  (row, refusal) = each(
    (row_of("ACME3", "ACME1", "150 ACME"), TableError.underlying_is_adjusted("ACME3", "ACME1")),
    (row_of("ACME3", "ACME3", "150 ACME"), TableError.underlying_is_adjusted("ACME3", "ACME3")),
    (row_of("ACME3", "OLDCO", "25 BOLT"), TableError.underlying_is_adjusted("ACME3", "OLDCO")),
    (row_of("ACME", "BOLT", "40 BOLT"), TableError.move_is_blocked("ACME", "BOLT", "ACME1")),
  )

  var book = usual_book()
  expect (book.set_row(row) fails e) and e == refusal
  expect_as_it_was(book)
}

test "a root that can't move yet says which row to give first" {
  var book = usual_book()
  expect refusal_of(edit book, row_of("ACME", "BOLT", "40 BOLT"))
    == "ACME can't move to BOLT while ACME1's row names ACME, so give ACME1 its new row first"
  expect_as_it_was(book)
}

test "of several rows in the way, the first by root is named" {
  rows = option_chain.sample_adjustments
  var book = book_with(AdjustmentTable.of(each(rows, rows.reversed())))
  expect refusal_of(edit book, row_of("BOLT", "ZED", "10 ZED"))
    == "BOLT can't move to ZED while ACME2's row names BOLT, so give ACME2 its new row first"
}

test "a row's own wrong underlying is reported before any row that's in its way" {
  var book = usual_book()
  expect refusal_of(edit book, row_of("ACME", "OLDCO", "40 BOLT"))
    == "ACME maps to OLDCO, which is an adjusted root and not an underlying"
}

test "a whole table that has half of a merger names the row that was left behind" {
  rows = [row_of("ACME", "BOLT", "40 BOLT"), row_of("ACME1", "ACME", "150 ACME")]
  expect (AdjustmentTable.of(rows) fails e)
    and "{e}" == "ACME1 maps to ACME, which is an adjusted root and not an underlying"
}

test "a merger is given a row at a time, with the old underlying last" {
  var book = usual_book()
  book.set_row(row_of("ACME1", "BOLT", "60 BOLT"))
  book.set_row(row_of("ACME", "BOLT", "40 BOLT"))
  expect book.underlyings() == ["BOLT"]
  expect roots_under(book, "BOLT") == ["ACME", "ACME1", "ACME2", "BOLT", "OLDCO"]
  expect chain_of(book, "ACME").worth(usual_prices) == 285_000
}

test "a chain that was copied before the row was given keeps its old terms" {
  var book = usual_book()
  copied = chain_of(book, "ACME1")
  book.set_row(row_of("ACME1", "ACME", "120 ACME"))
  expect copied.worth(usual_prices) == 4_500_000
}

test "one loop gives each unlisted root a row" {
  var book = usual_book()
  book.add("BOLT7:2027-01-15:C:5.000")
  for root in book.unlisted_chains().map(chain => chain.root) {
    book.set_row(row_of(root, "BOLT", "50 BOLT"))
  }

  expect roots_under(book, "BOLT") == ["ACME2", "ACME3", "BOLT", "BOLT7", "OLDCO"]
  expect chain_of(book, each("ACME3", "BOLT7")).worth(usual_prices) == 356_250
  expect book.unlisted_chains().is_empty() and book.doubtful_rows().is_empty()
  expect book.unvalued_chains(usual_prices).is_empty()
}

test "a new book has the row only if it's made from this book's table" {
  first_table = table_with()
  var book = book_with(first_table)
  book.set_row(row_of("ACME1", "ACME", "120 ACME"))
  expect chain_of(book_with(book.adjustments), "ACME1").worth(usual_prices) == 3_600_000
  expect chain_of(book_with(first_table), "ACME1").worth(usual_prices) == 4_500_000
}

test "rows that have no contracts block a move too, and YAK10 comes before YAK2" {
  var book = usual_book()
  book.set_row(row_of("YAK2", "YAK", "10 YAK"))
  book.set_row(row_of("YAK10", "YAK", "10 YAK"))
  expect refusal_of(edit book, row_of("YAK", "BOLT", "5 ZED"))
    == "YAK can't move to BOLT while YAK10's row names YAK, so give YAK10 its new row first"
  expect book.doubtful_rows().is_empty()
}

test "a root that's moved back is adjusted in place, and can be an underlying again" {
  var book = usual_book()
  moved_back = row_of("OLDCO", "OLDCO", "100 OLDCO")
  book.set_row(moved_back)
  expect book.underlyings() == ["ACME", "BOLT", "OLDCO"]
  expect chain_of(book, "OLDCO").terms == :adjusted(moved_back)
  expect chain_of(book, "OLDCO").worth(usual_prices) fails :missing_price("OLDCO")

  row = row_of("ACME3", "OLDCO", "25 BOLT")
  book.set_row(row)
  expect roots_under(book, "OLDCO") == ["ACME3", "OLDCO"]
  expect chain_of(book, "ACME3").worth(usual_prices) == 178_125
  expect book.doubtful_rows() == [row]
}

test "a root that's given only cash is valued with no prices at all" {
  var book = usual_book()
  book.set_row(row_of("ACME1", "ACME", "5400.00 USD"))
  expect chain_of(book, "ACME1").ladder(january, no_prices, 0).map(pair => pair.strike) == [42_500]

  (contract, value) = each(("C:40.000", 1_400_000), ("P:40.000", 0), ("P:42.500", 0))
  symbol = Symbol.parse("ACME1:2027-01-15:{contract}")
  expect book.adjustments.intrinsic_value(symbol, no_prices) == value
  expect book.unvalued_chains(no_prices).map(chain => chain.root)
    == ["ACME", "ACME2", "ACME3", "BOLT", "OLDCO"]
}
