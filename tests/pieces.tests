// Pieces of a deliverable whose meaning is known, for tests to draw, and a plain model of what
// they're worth.

import option_chain { Prices, Root, WorthError }

// An amount's meaning is none where it's unreadable.
pub table Amount | written: Str       | as_shares: Int? | as_cash: Int? {
  zero           | "0"                | 0               | 0
  few            | "3"                | 3               | 3000
  padded         | "0150"             | 150             | 150_000
  most           | "999999999999"     | 999_999_999_999 | 999_999_999_999_000
  too_long       | "0999999999999"    | none            | none
  dimes          | "2.5"              | none            | 2500
  cents          | "2.05"             | none            | 2050
  tenths         | "999999999999.005" | none            | 999_999_999_999_005
}

pub table Name | written: Str {
  acme         | "ACME"
  k2           | "K2"
  usd          | "USD"
}

pub type Spaces = Int where 0 <= it <= 2
pub data Piece { before: Spaces, amount: Amount, gap: Spaces, name: Name, after: Spaces }
pub type Pieces = List<Piece> where 1 <= it.size <= 4
pub type Outcome = worth(i128) | refused(WorthError)

fn text_of(piece: Piece) -> Text {
  words = "{piece.amount.written} {" ".repeat(piece.gap)}{piece.name.written}"
  "{" ".repeat(piece.before)}{words}{" ".repeat(piece.after)}"
}

pub fn deliverable_of(pieces: [Piece]) -> Text { pieces.map(piece => text_of(piece)).join("+") }

pub fn is_readable(piece: Piece) -> Bool {
  (if piece.name is :usd { piece.amount.as_cash } else { piece.amount.as_shares }) is not none
}

pub fn model_worth(pieces: [Piece], is_under_usd: Bool, prices: Prices) -> Outcome {
  var total: i128 = 0, unpriced = List<Root>()
  for piece in pieces {
    if piece.name is :usd {
      if is_under_usd { return :refused(:unreadable_deliverable) }
      total += piece.amount.as_cash else return :refused(:unreadable_deliverable)
    } else {
      count = piece.amount.as_shares else return :refused(:unreadable_deliverable)
      name = Root(piece.name.written)
      if prices.get(name) is some(price) {
        total += i128(count) * price
      } else {
        unpriced.push(name)
      }
    }
  }

  if unpriced.first() is some(name) { return :refused(:missing_price(name)) }
  if total > Int.max_value() { :refused(:worth_too_large) } else { :worth(total) }
}
