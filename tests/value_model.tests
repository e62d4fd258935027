// Builds deliverables from pieces whose meaning is known, and compares the package's answers with
// plain arithmetic on those pieces.

import csv
import option_chain {
  Adjustment, AdjustmentTable, Book, Money, Prices, Root, Strike, Symbol, ValueTooLarge, WorthError,
}
import time { Date }
import ./desk { january }

// An amount's meaning is none where it's unreadable.
table Amount | written: Str       | as_shares: Int? | as_cash: Int? {
  zero       | "0"                | 0               | 0
  few        | "3"                | 3               | 3000
  padded     | "0150"             | 150             | 150_000
  most       | "999999999999"     | 999_999_999_999 | 999_999_999_999_000
  too_long   | "0999999999999"    | none            | none
  dimes      | "2.5"              | none            | 2500
  cents      | "2.05"             | none            | 2050
  tenths     | "999999999999.005" | none            | 999_999_999_999_005
}

table Name | written: Str {
  acme     | "ACME"
  k2       | "K2"
  usd      | "USD"
}

type Spaces = Int where 0 <= it <= 2
data Piece { before: Spaces, amount: Amount, gap: Spaces, name: Name, after: Spaces }
type Pieces = List<Piece> where 1 <= it.size <= 4
type Outcome = worth(i128) | refused(WorthError)

fn text_of(piece: Piece) -> Text {
  words = "{piece.amount.written} {" ".repeat(piece.gap)}{piece.name.written}"
  "{" ".repeat(piece.before)}{words}{" ".repeat(piece.after)}"
}

fn table_of(underlying: Root, deliverable: Text) -> AdjustmentTable {
  AdjustmentTable.of([Adjustment { root: "ACME1", underlying, deliverable }])
}

fn model_worth(pieces: [Piece], is_under_usd: Bool, prices: Prices) -> Outcome {
  var total: i128 = 0, unpriced = List<Root>()
  for piece in pieces {
    if piece.name is :usd {
      if is_under_usd { return :refused(:unreadable_deliverable) }
      total += piece.amount.as_cash else return :refused(:unreadable_deliverable)
    } else {
      count = piece.amount.as_shares else return :refused(:unreadable_deliverable)
      name = Root(piece.name.written)
      if prices.get(name) is some(price) {
        total += i128(count) * price
      } else {
        unpriced.push(name)
      }
    }
  }

  if unpriced.first() is some(name) { return :refused(:missing_price(name)) }
  if total > Int.max_value() { :refused(:worth_too_large) } else { :worth(total) }
}

test "a worth agrees with its pieces" (pieces: Pieces, quotes: List<(Name, Money)>) {
  is_under_usd = each(false, true)
  prices: Prices = Map.of(quotes, ((name, price)) => (Root(name.written), price))
  deliverable = pieces.map(piece => text_of(piece)).join("+")
  adjustments = table_of(if is_under_usd { "USD" } else { "ACME" }, deliverable)
  outcome = Outcome.worth(adjustments.worth("ACME1", prices)) catch reason { :refused(reason) }
  expect outcome == model_worth(pieces, is_under_usd, prices)
}

test "a row is doubtful just when its pieces say so" (pieces: Pieces) {
  underlying: Root = each("ACME", "BOLT", "USD")
  deliverable = pieces.map(piece => text_of(piece)).join("+")
  names = pieces.filter(piece => piece.name is not :usd).map(piece => Root(piece.name.written))
  outcome = model_worth(pieces, underlying == "USD", Map())
  is_doubtful = outcome != :refused(:unreadable_deliverable)
    and not names.is_empty()
    and not names.has(underlying)
  expect Book.new(table_of(underlying, deliverable)).doubtful_rows().size
    == if is_doubtful { 1 } else { 0 }
}

// The desk leaves off the notes, so each comma's cell has a column to land in.
test "commas that are typed for + never drop a part" (first: Pieces, rest: List<Pieces>) {
  cells = ([first] + rest)
    .map(
      pieces => pieces.filter(piece => is_readable(piece)).map(piece => text_of(piece)).join("+")
    )
    .filter(cell => not cell.is_empty())

  if cells.size < 2 { return }

  notes = ",note".repeat(cells.size - 1)
  underlying = each("ACME", "USD")
  text = each(
    "root,underlying,deliverable{notes}\nACME1,{underlying},{cells.join(",")}",
    "deliverable{notes},underlying,root\n{cells.join(",")},{underlying},ACME1",
  )

  expect AdjustmentTable.from_csv(text) fails csv.RecordError { line: 2, .. }
}

fn is_readable(piece: Piece) -> Bool {
  (if piece.name is :usd { piece.amount.as_cash } else { piece.amount.as_shares }) is not none
}

// With this table, ACME1's worth is just ACME's price.
fn one_share() -> AdjustmentTable { table_of("ACME", "1 ACME") }

test "an intrinsic value agrees with plain arithmetic" (symbol: Symbol, worth: Money) {
  cost = i128(symbol.strike) * 100
  gain = if symbol.side is :call { worth - cost } else { cost - worth }
  contract = Symbol { ..symbol, root: "ACME1" }
  prices: Prices = Map.of_pairs([("ACME", worth)])
  if gain > Int.max_value() {
    expect one_share().intrinsic_value(contract, prices) fails ValueTooLarge {}
  } else {
    expect one_share().intrinsic_value(contract, prices) == if gain < 0 { 0 } else { gain }
  }
}

// There are few strikes, and the worth moves by half of one, so that ties are common.
type Step = Int where 0 <= it <= 20
data Listed { strike: Step, is_put: Bool, is_january: Bool, is_adjusted: Bool }

fn symbol_of(listed: Listed) -> Symbol {
  Symbol {
    root: if listed.is_adjusted { "ACME1" } else { "ACME" },
    expiry: if listed.is_january { january } else { Date { year: 9999, month: 12, day: 31 } },
    side: if listed.is_put { :put } else { :call },
    strike: listed.strike,
  }
}

fn model_ladder(strikes: [Strike], worth: Money, count: Int) -> List<Strike> {
  nearest =
    strikes.sorted_by(strike => ((100 * strike - worth).abs(), strike)).first() else return []

  listed = Set.of(strikes).keys().sorted()
  listed.filter(strike => strike < nearest).last_items(count)
    + [nearest]
    + listed.filter(strike => strike > nearest).first_items(count)
}

test "a ladder agrees with a plain list" (listing: List<Listed>, halves: Step, count: Step) {
  book = Book.of(one_share(), listing.map(listed => symbol_of(listed).text()))
  chain = book.chain("ACME1") else return
  strikes: List<Strike> =
    listing.filter(listed => listed.is_adjusted and listed.is_january).map(listed => listed.strike)
  worth = 50 * halves + each(0, 1, 1000)
  ladder = chain.ladder(january, Map.of_pairs([("ACME", worth)]), count)
  expect ladder.map(pair => pair.strike) == model_ladder(strikes, worth, count)
  expect ladder.all(pair => chain.pair(january, pair.strike) == pair)
}
