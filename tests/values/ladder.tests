// The pairs that are near the money.

import option_chain { Book, Chain, Pair, PairCount, Prices, Root, Strike, Symbol }
import time { Date }
import ../desk { chain_of, january, no_prices, prices_with, table_with, usual_prices }

const february = Date { year: 2027, month: 2, day: 19 }

// Each contract is a side and a strike, and expires in January.
fn january_chain(root: Root, contracts: [Str]) -> Chain {
  texts = contracts.map(contract => "{root}:{january}:{contract}")
  chain_of(Book.of(table_with("ACME4,ACME,1 ACME\nACME9,ACME,junk"), texts), root)
}

fn split_chain() -> Chain {
  january_chain("ACME1", ["C:60.000", "C:30.000", "C:40.000", "C:42.500", "C:50.000", "P:47.500"])
}

fn strikes_of(chain: Chain, prices: Prices, count: PairCount) -> List<Strike> {
  chain.ladder(january, prices, count).map(pair => pair.strike)
}

test "a ladder is built around the deliverable's worth, and a tie goes to the lower strike" {
  expect split_chain().worth(usual_prices) == 4_500_000
  expect strikes_of(split_chain(), usual_prices, 0) == [42_500]
  expect strikes_of(split_chain(), usual_prices, 1) == [40_000, 42_500, 47_500]
  expect strikes_of(split_chain(), usual_prices, each(3, Int.max_value()))
    == [30_000, 40_000, 42_500, 47_500, 50_000, 60_000]
}

test "a pair that lacks its call can be at the money" {
  prices = prices_with("ACME", 30_001)
  expect strikes_of(split_chain(), prices, 1) == [42_500, 47_500, 50_000]
  expect split_chain().ladder(january, prices, 0)
    == [Pair { strike: 47_500, put: Symbol.parse("ACME1:2027-01-15:P:47.500") }]
}

test "if one side runs short, the other doesn't make up for it" {
  expect strikes_of(split_chain(), prices_with("ACME", 0), 1) == [30_000, 40_000]
  expect strikes_of(split_chain(), prices_with("ACME", 99_000), 1) == [50_000, 60_000]
}

test "an expiry that the chain lacks gives an empty ladder" {
  expect split_chain().ladder(february, usual_prices, each(0, 1, Int.max_value())).is_empty()
}

test "a root that has no worth gives that reason, whatever the expiry" {
  expiry = each(january, february)
  expect split_chain().ladder(expiry, no_prices, 1) fails :missing_price("ACME")
  expect split_chain()
    .ladder(expiry, prices_with("ACME", Int.max_value()), 1) fails :worth_too_large
  expect january_chain("ACME3", ["C:1.000"]).ladder(expiry, usual_prices, 1) fails :unlisted
  expect january_chain("ACME9", ["C:1.000"])
    .ladder(expiry, usual_prices, 1) fails :unreadable_deliverable
}

test "the worth isn't rounded to a strike" {
  chain = january_chain("ACME4", ["C:0.042", "C:0.043"])
  expect strikes_of(chain, prices_with("ACME", 4250), 0) == [42]
  expect strikes_of(chain, prices_with("ACME", 4251), 0) == [43]
}

test "a strike whose cost doesn't fit in 63 bits can be at the money" {
  chain = january_chain("ACME", ["C:9223372036854775.807"])
  expect strikes_of(chain, usual_prices, each(0, Int.max_value())) == [Int.max_value()]

  far = january_chain("ACME4", [
    "C:92233720368547.757", "C:92233720368547.759", "C:92233720368547.760",
  ])
  expect strikes_of(far, prices_with("ACME", Int.max_value()), 0) == [92_233_720_368_547_759]
}
