// The contracts of one root, by expiry and then by strike.

import time { Date }
import ./money { Money }
import ./rows { Terms }
import ./strikes { Strike }
import ./symbols { Root, Symbol }
import ./values { Prices, WorthError, distance_from_money, worth_of }

// The call and the put at one strike. One of them may be missing, but not both.
pub data Pair { strike: Strike, call: Symbol? = none, put: Symbol? = none }

// How many pairs a ladder may have on each side of the money.
pub type PairCount = Int where it >= 0

// A root has one deliverable, so keeping each root apart is what keeps deliverables apart.
pub type Chain {
  pub readonly root: Root,
  pub readonly terms: Terms,
  by_expiry: Map<Date, Map<Strike, Pair>>,
}
  claim every expiry, pairs in @by_expiry {
    not pairs.is_empty() and every strike, pair in pairs { pair.belongs_at(@root, expiry, strike) }
  }

pub spec fn Pair.belongs_at(self, root: Root, expiry: Date, strike: Strike) -> Bool {
  @strike == strike
    and (@call is not none or @put is not none)
    and (if @call is some(call) {
      call.root == root and call.expiry == expiry and call.strike == strike and call.side is :call
    })
    and (if @put is some(put) {
      put.root == root and put.expiry == expiry and put.strike == strike and put.side is :put
    })
}

internal fn Chain.new(take root: Root, take terms: Terms) -> Chain {
  claim result.root == root and result.terms == terms
  claim every symbol: Symbol { not result.has(symbol) }

  Chain { root, terms, by_expiry: Map() }
}

internal fn Chain.add(edit self, take symbol: Symbol) {
  proved require symbol.root == @root

  claim @root == old @root and @terms == old @terms
  claim every other: Symbol { @has(other) == (other == symbol or (old self).has(other)) }

  edit pairs = @by_expiry.get_or_insert(symbol.expiry, Map())
  edit pair = pairs.get_or_insert(symbol.strike, Pair { strike: symbol.strike })
  match symbol.side {
    :call => pair.call = symbol
    :put => pair.put = symbol
  }
}

internal fn Chain.set_terms(edit self, take terms: Terms) { @terms = terms }

pub fn Chain.has(self, symbol: Symbol) -> Bool {
  pair = @pair(symbol.expiry, symbol.strike) else return false
  pair.call == symbol or pair.put == symbol
}

// Returns none if the chain has neither a call nor a put there.
pub fn Chain.pair(self, expiry: Date, strike: Strike) -> read Pair? {
  claim if result is some(pair) { pair.belongs_at(@root, expiry, strike) }

  pairs = try @by_expiry.get(expiry)
  pairs.get(strike)
}

// Lists the expiries, earliest first.
pub fn Chain.expiries(self) -> List<Date> {
  claim every at in 1..result.size { result[at - 1] < result[at] }
  claim every symbol: Symbol {
    if @has(symbol) { result.has(symbol.expiry) }
  }

  claim every expiry in result {
    any symbol: Symbol { @has(symbol) and symbol.expiry == expiry }
  } by {
    expiry_has_a_contract(self, expiry)
  }

  @by_expiry.keys().sorted()
}

// Lists the pairs that expire on a date, lowest strike first.
pub fn Chain.pairs(self, expiry: Date) -> List<Pair> {
  claim every at in 1..result.size { result[at - 1].strike < result[at].strike }
  claim every pair in result { @pair(expiry, pair.strike) == pair }
  claim every strike: Strike {
    if @pair(expiry, strike) is some(pair) { result.has(pair) }
  }

  pairs = @by_expiry.get(expiry) else return []
  pairs.values().sorted_by(pair => pair.strike)
}

// Returns what one of the chain's contracts delivers: its cash, plus its shares at their prices.
pub fn Chain.worth(self, prices: Prices) -> Money fails WorthError {
  worth_of(@root, @terms, prices)
}

// Lists the pair that's at the money, with up to `count` pairs on each side of it, lowest strike
// first. It's empty if the chain lacks the expiry.
pub fn Chain.ladder(self, expiry: Date, prices: Prices, count: PairCount) -> List<Pair>
    fails WorthError {
  claim if @worth(prices) fails reason { (fails given) and given == reason }
  claim if @worth(prices) returns worth {
    succeeds and is_ladder(result, @pairs(expiry), worth, count)
  }

  worth = @worth(prices)
  pairs = @pairs(expiry)

  // Of two that are equally near, this finds the first, which has the lower strike.
  middle = pairs.find_min_by(pair => distance_from_money(pair.strike, worth)) else return []
  below = min(count, middle)
  above = min(count, pairs.size - 1 - middle)
  pairs[middle - below..middle + above + 1]
}

// Whether `ladder` is the run of `pairs` that's within `count` places of the one at the money.
pub spec fn is_ladder(ladder: [Pair], pairs: [Pair], worth: Int, count: Int) -> Bool {
  if pairs.size == 0 { return ladder.size == 0 }
  any at in 0..pairs.size {
    is_at_the_money(pairs[at], pairs, worth)
      and ladder == pairs[max(at - count, 0)..min(at + count + 1, pairs.size)]
  }
}

spec fn is_at_the_money(pair: Pair, pairs: [Pair], worth: Int) -> Bool {
  every other in pairs {
    gap(pair, worth) < gap(other, worth)
      or (gap(pair, worth) == gap(other, worth) and pair.strike <= other.strike)
  }
}

spec fn gap(pair: Pair, worth: Int) -> Int {
  max(100 * pair.strike - worth, worth - 100 * pair.strike)
}

// The rest of this file is only for the proofs.

proof fn expiry_has_a_contract(chain: Chain, expiry: Date) {
  require chain.by_expiry.has(expiry)

  claim any symbol: Symbol { chain.has(symbol) and symbol.expiry == expiry }
}
