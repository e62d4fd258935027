// The rows whose underlying may be a slip.

import option_chain { AdjustmentTable, Book, Root }
import ../desk { chain_of, roots_under, row_of, usual_book, usual_prices }
import ../pieces { Pieces, deliverable_of, model_worth }

with option_chain

test "a row with a slip in its underlying is listed until it's mended" {
  var book = usual_book()
  expect book.doubtful_rows().is_empty()

  slip = row_of("ACME1", "ACEM", "150 ACME")
  book.set_row(slip)
  expect book.doubtful_rows() == [slip]
  expect roots_under(book, "ACEM") == ["ACME1"]
  expect chain_of(book, "ACME1").worth(usual_prices) == 4_500_000

  book.set_row(row_of("ACME1", "ACME", "150 ACME"))
  expect book.doubtful_rows().is_empty()
}

test "doubtful rows are listed once each, by root, though they have no contracts" {
  adjustments = AdjustmentTable.from_csv("""
    root,underlying,deliverable
    ZED1,ZAD,5 ZED + 1.00 USD
    K2,KTWO,100 K2
    BOLT,OLDCO,25 BOLT
    BOLT,OLDCO,25 BOLT
    ACME,ACME,5400.00 USD
    ACME1,ACME,20 YAK + 100 ACME
    ACME2,ACME,0 ACME + 5 YAK
    ACME3,ACEM,150 ACME and cash
    YAK,YAK,10 ZED
    """)

  expect Book.new(adjustments).doubtful_rows().map(row => row.root) == ["BOLT", "K2", "YAK", "ZED1"]
}

test "names are compared as they're written, and cash is nobody's shares" {
  (row, is_listed) = each(
    (row_of("ACME3", "BOLT", "25 OLDCO"), true),
    (row_of("ACME3", "ACME", "150 ACME1"), true),
    (row_of("ACME3", "ACME", "0 BOLT"), true),
    (row_of("ACME3", "USD", "5 BOLT"), true),
    (row_of("ACME3", "USD", "5 BOLT + 1.00 USD"), false),  // It's unreadable.
    (row_of("ACME3", "ACEM", "5400.00 USD"), false),
  )

  var book = usual_book()
  book.set_row(row)
  expect book.doubtful_rows().map(listed => listed.root).has("ACME3") == is_listed
}

test "a row is doubtful just when its pieces say so" (pieces: Pieces) {
  underlying: Root = each("ACME", "BOLT", "USD")
  deliverable = deliverable_of(pieces)
  names = pieces.filter(piece => piece.name is not :usd).map(piece => Root(piece.name.written))
  outcome = model_worth(pieces, underlying == "USD", Map())
  is_doubtful = outcome != :refused(:unreadable_deliverable)
    and not names.is_empty()
    and not names.has(underlying)
  adjustments = AdjustmentTable.of([row_of("ACME1", underlying, deliverable)])
  expect Book.new(adjustments).doubtful_rows().size == if is_doubtful { 1 } else { 0 }
}
