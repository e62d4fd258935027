// The chains that a book can't value.

import option_chain { Book, UnvaluedChain }
import ../desk { no_prices, prices_with, table_with, usual_book, usual_prices }

test "a book lists just the chains that have no worth" with option_chain {
  book = usual_book()
  expect book.unvalued_chains(Map.of_pairs([("BOLT", 7125)])) == [
    UnvaluedChain { root: "ACME", reason: :missing_price("ACME") },
    UnvaluedChain { root: "ACME1", reason: :missing_price("ACME") },
    UnvaluedChain { root: "ACME3", reason: :unlisted },
  ]

  expect book.unvalued_chains(usual_prices) == [UnvaluedChain { root: "ACME3", reason: :unlisted }]
}

test "they're in order of root, and not of underlying" {
  roots = ["ZED", "OLDCO", "BOLT", "ACME9", "ACME3", "ACME2", "ACME", "ZED"]
  texts = roots.map(root => "{root}:2027-01-15:C:40.000")
  book = Book.of(table_with("ACME9,ZED,junk"), texts)
  expect book.unvalued_chains(prices_with("BOLT", Int.max_value() / 30)) == [
    UnvaluedChain { root: "ACME2", reason: :worth_too_large },
    UnvaluedChain { root: "ACME3", reason: :unlisted },
    UnvaluedChain { root: "ACME9", reason: :unreadable_deliverable },
    UnvaluedChain { root: "BOLT", reason: :worth_too_large },
    UnvaluedChain { root: "ZED", reason: :missing_price("ZED") },
  ]
}

test "a row that has no chain isn't listed" {
  expect Book.of(table_with("ACME9,ACME,junk"), ["junk"]).unvalued_chains(no_prices).is_empty()
}
