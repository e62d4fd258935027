// Filing each symbol in its root's chain, and listing the chains.

import option_chain { Adjustment, AdjustmentTable, Book, Pair, Reject, Symbol }
import ../desk { chain_of, january, merger, roots_under, split }

fn book_of(texts: [Text]) -> Book { Book.of(AdjustmentTable.of([split, merger]), texts) }

test "an adjusted call isn't paired with the put of its underlying or of a sibling" {
  put: Text = "{each("ACME", "ACME2", "ACME3")}:2027-01-15:P:40.000"
  book = book_of(["ACME1:2027-01-15:C:40.000", put])
  chain = chain_of(book, "ACME1")
  expect chain.terms == :adjusted(split)
  expect chain.pairs(january).map(pair => (pair.call is not none, pair.put)) == [(true, none)]
  expect book.has(Symbol.parse(put))
}

test "a root that the table lacks still gets a chain" {
  book = book_of(["ACME3:2027-01-15:C:40.000"])
  expect book.chain("ACME3")?.terms == :unlisted
  expect book.chain("ACME") is none and book.rejects.is_empty()
}

test "what doesn't parse is collected in order, with a reason, and the rest is kept" {
  book = book_of(["junk", "ACME:2027-01-15:C:40.000", "ACME:2027-02-30:C:40.000", "junk"])
  expect book.has(Symbol.parse("ACME:2027-01-15:C:40.000"))
  expect book.rejects == [
    Reject { text: "junk", reason: :missing_part },
    Reject { text: "ACME:2027-02-30:C:40.000", reason: :bad_expiry },
    Reject { text: "junk", reason: :missing_part },
  ]
}

test "a put that's added later joins its call" {
  var book = book_of(["ACME1:2027-01-15:C:40.000"])
  book.add("ACME1:2027-01-15:P:40.000")
  chain = chain_of(book, "ACME1")
  expect chain.pairs(january).map(pair => pair.call is not none and pair.put is not none) == [true]
}

test "chains are listed under the underlying that the table names" {
  roots = ["ZED", "ACME2", "ACME9", "ACME1", "ACME3", "ACME"]
  book = book_of(roots.map(root => "{root}:2027-01-15:C:40.000"))
  expect book.underlyings() == ["ACME", "BOLT", "ZED"]
  expect roots_under(book, "ACME") == ["ACME", "ACME1"]
  expect roots_under(book, "BOLT") == ["ACME2"]
  expect book.unlisted_chains().map(chain => chain.root) == ["ACME3", "ACME9"]
  expect book.chains_under(each("ACME1", "ACME3", "OTHER")).is_empty()
}

test "a root that's adjusted in place and its sibling each have their own chain and deliverable" {
  rows = each(
    "ACME1,ACME,8100.00 USD\nACME,ACME,5400.00 USD",
    "ACME,ACME,5400.00 USD\nACME1,ACME,8100.00 USD",
  )

  call = "ACME:2027-01-15:C:40.000"
  put = "ACME1:2027-01-15:P:40.000"
  book = Book.of(AdjustmentTable.from_csv("root,underlying,deliverable\n{rows}"), [call, put])
  expect book.underlyings() == ["ACME"]

  chains = book.chains_under("ACME")
  expect chains.map(chain => chain.terms) == [
    :adjusted(Adjustment { root: "ACME", underlying: "ACME", deliverable: "5400.00 USD" }),
    :adjusted(Adjustment { root: "ACME1", underlying: "ACME", deliverable: "8100.00 USD" }),
  ]

  expect chains[0].pairs(january) == [Pair { strike: 40_000, call: Symbol.parse(call) }]
  expect chains[1].pairs(january) == [Pair { strike: 40_000, put: Symbol.parse(put) }]
}

test "a root that's adjusted in place lends nothing to a sibling that has no row" {
  adjustments = AdjustmentTable.from_csv("root,underlying,deliverable\nACME,ACME,5400.00 USD")
  book = Book.of(adjustments, ["ACME1:2027-01-15:P:40.000"])
  expect book.unlisted_chains().map(chain => (chain.root, chain.terms)) == [("ACME1", :unlisted)]
  expect book.underlyings().is_empty() and book.chains_under("ACME").is_empty()
}

test "an empty book lists nothing, whatever its table has" {
  book = book_of([])
  expect book.underlyings().is_empty() and book.unlisted_chains().is_empty()
  expect book.chains_under("ACME").is_empty()
}
