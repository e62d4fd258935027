// What a root's contracts are worth, at the share prices that a program gives.

import ./deliverables { Part, is_readable, read_parts, spells_parts }
import ./money { Money }
import ./rows { Terms }
import ./strikes { Strike }
import ./symbols { Root, Symbol }

// The price of one share, by its name.
pub type Prices = Map<Root, Money>

// Why a root has no worth. If several of these apply, it's the first.
pub type WorthError =
  | unlisted
  | unreadable_deliverable
  | missing_price(name: Root)  // the first name in the deliverable that lacks one
  | worth_too_large

pub WorthError is Shown {
  fn text(self) -> Text {
    match self {
      :unlisted => "the root isn't in the table, so its deliverable is unknown"
      :unreadable_deliverable => "the deliverable can't be read as shares and cash"
      :missing_price(name) => "there's no price for {name}"
      :worth_too_large => "the root's worth in tenths of a cent doesn't fit in 63 bits"
    }
  }
}

// The root has a worth, but this contract's intrinsic value doesn't fit.
pub data ValueTooLarge {}

pub ValueTooLarge is Shown {
  fn text(self) -> Text {
    "the intrinsic value in tenths of a cent doesn't fit in 63 bits"
  }
}

const standard_shares = 100
const strike_multiplier = 100

// Whether these parts are all that one of the root's contracts delivers.
pub spec fn delivers(root: Root, terms: Terms, parts: [Part]) -> Bool {
  match terms {
    :standard => parts == [:shares(100, root)]
    :adjusted(row) =>
      is_readable(row.deliverable, row.underlying) and spells_parts(row.deliverable, parts)
    :unlisted => false
  }
}

// The first name of shares that has no price.
pub spec fn first_unpriced(parts: [Part], prices: Prices) -> Root? {
  at = try parts.find_where(part => part is :shares(_, name) and not prices.has(name))
  if parts[at] is :shares(_, name) { name } else { none }
}

// This has no limit on its size. It only means something if every name has a price.
pub spec fn exact_total(parts: [Part], prices: Prices) -> Int {
  parts.sum(part => exact_value(part, prices))
}

spec fn exact_value(part: Part, prices: Prices) -> Int {
  claim result >= 0

  match part {
    :cash(amount) => amount
    :shares(count, name) => count * (prices.get(name) else 0)
  }
}

// Returns what one contract delivers: its cash, plus its shares at their prices.
internal fn worth_of(root: Root, terms: Terms, prices: Prices) -> Money fails WorthError {
  parts: List<Part> = match terms {
    :standard => [:shares(standard_shares, root)]
    :adjusted(row) => read_parts(row.deliverable, row.underlying) else fail :unreadable_deliverable
    :unlisted => fail :unlisted
  }

  total_of(parts, prices)
}

fn total_of(parts: [Part], prices: Prices) -> Money fails WorthError {
  claim if first_unpriced(parts, prices) is some(name) {
    (fails reason) and reason == :missing_price(name)
  } else if exact_total(parts, prices) > Int.max_value() {
    fails :worth_too_large
  } else {
    succeeds and result == exact_total(parts, prices)
  }

  // This is none once it's too large. The loop goes on, since a missing price outranks that.
  var total: Money? = 0
  for at, part in parts {
    invariant if total is some(so_far) {
      so_far == exact_total(parts[..at], prices)
    } else {
      exact_total(parts[..at], prices) > Int.max_value()
    }

    value: i128 = match part {
      :cash(amount) => amount
      :shares(count, name) => i128(count) * (prices.get(name) else fail :missing_price(name))
    }

    if total is some(so_far) { total = Money.of(so_far + value) }
  }

  total else fail :worth_too_large
}

// Returns what exercising the contract gains, or zero, if its root has this worth.
internal fn intrinsic_value_of(symbol: Symbol, worth: Money) -> Money fails ValueTooLarge {
  gain = match symbol.side {
    :call => worth - exercise_cost(symbol.strike)
    :put => exercise_cost(symbol.strike) - worth
  }

  Money.of(max(gain, 0)) else fail ValueTooLarge {}
}

// Returns how far the cost of exercising at this strike is from the root's worth.
internal fn distance_from_money(strike: Strike, worth: Money) -> i128 {
  (exercise_cost(strike) - worth).abs()
}

// A cost may be too large for an Int when the value isn't.
fn exercise_cost(strike: Strike) -> i128 { i128(strike) * strike_multiplier }
