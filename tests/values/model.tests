// Compares worths, intrinsic values and ladders with plain arithmetic.

import option_chain { AdjustmentTable, Book, Money, Prices, Root, Strike, Symbol, ValueTooLarge }
import time { Date }
import ../desk { january, row_of }
import ../pieces { Name, Outcome, Pieces, deliverable_of, model_worth }

fn table_of(underlying: Root, deliverable: Text) -> AdjustmentTable {
  AdjustmentTable.of([row_of("ACME1", underlying, deliverable)])
}

test "a worth agrees with its pieces" (pieces: Pieces, quotes: List<(Name, Money)>) {
  is_under_usd = each(false, true)
  prices: Prices = Map.of(quotes, ((name, price)) => (Root(name.written), price))
  deliverable = deliverable_of(pieces)
  adjustments = table_of(if is_under_usd { "USD" } else { "ACME" }, deliverable)
  outcome = Outcome.worth(adjustments.worth("ACME1", prices)) catch reason { :refused(reason) }
  expect outcome == model_worth(pieces, is_under_usd, prices)
}

// With this table, ACME1's worth is just ACME's price.
fn one_share() -> AdjustmentTable { table_of("ACME", "1 ACME") }

test "an intrinsic value agrees with plain arithmetic" (symbol: Symbol, worth: Money) {
  cost = i128(symbol.strike) * 100
  gain = if symbol.side is :call { worth - cost } else { cost - worth }
  contract = Symbol { ..symbol, root: "ACME1" }
  prices: Prices = Map.of_pairs([("ACME", worth)])
  if gain > Int.max_value() {
    expect one_share().intrinsic_value(contract, prices) fails ValueTooLarge {}
  } else {
    expect one_share().intrinsic_value(contract, prices) == if gain < 0 { 0 } else { gain }
  }
}

// There are few strikes, and the worth moves by half of one, so that ties are common.
type Step = Int where 0 <= it <= 20
data Listed { strike: Step, is_put: Bool, is_january: Bool, is_adjusted: Bool }

fn symbol_of(listed: Listed) -> Symbol {
  Symbol {
    root: if listed.is_adjusted { "ACME1" } else { "ACME" },
    expiry: if listed.is_january { january } else { Date { year: 9999, month: 12, day: 31 } },
    side: if listed.is_put { :put } else { :call },
    strike: listed.strike,
  }
}

fn model_ladder(strikes: [Strike], worth: Money, count: Int) -> List<Strike> {
  nearest =
    strikes.sorted_by(strike => ((100 * strike - worth).abs(), strike)).first() else return []

  listed = Set.of(strikes).keys().sorted()
  listed.filter(strike => strike < nearest).last_items(count)
    + [nearest]
    + listed.filter(strike => strike > nearest).first_items(count)
}

test "a ladder agrees with a plain list" (listing: List<Listed>, halves: Step, count: Step) {
  book = Book.of(one_share(), listing.map(listed => symbol_of(listed).text()))
  chain = book.chain("ACME1") else return
  strikes: List<Strike> =
    listing.filter(listed => listed.is_adjusted and listed.is_january).map(listed => listed.strike)
  worth = 50 * halves + each(0, 1, 1000)
  ladder = chain.ladder(january, Map.of_pairs([("ACME", worth)]), count)
  expect ladder.map(pair => pair.strike) == model_ladder(strikes, worth, count)
  expect ladder.all(pair => chain.pair(january, pair.strike) == pair)
}
