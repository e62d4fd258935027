// Option symbols in the desk's format, such as ACME1:2027-01-15:C:42.500.

import time
import ./strikes { Strike, has_strike_form, parse_strike, strike_spelling, strike_text }

// A capital letter, and then any capital letters and digits.
pub type Root = Text
  where is_root(it), "must be a capital letter followed by capital letters and digits"

// Root's message, for a reader that checks a root itself. A `where` can't name a constant for its
// message, so tests/csv/decode.tests is what keeps these two the same.
internal const root_message = "must be a capital letter followed by capital letters and digits"

pub table Side | flag: Char {
  call         | 'C'
  put          | 'P'
}

// One contract.
pub data Symbol { root: Root, expiry: time.Date, side: Side, strike: Strike }

// Why a text isn't a symbol. If several parts are wrong, this names the first.
pub type SymbolError =
  | missing_part
  | bad_root
  | bad_expiry
  | bad_side
  | bad_strike
  | strike_too_large

pub SymbolError is Shown {
  fn text(self) -> Text {
    match self {
      :missing_part => "it isn't written as ROOT:EXPIRY:SIDE:STRIKE"
      :bad_root => "the root isn't a capital letter followed by capital letters and digits"
      :bad_expiry => "the expiry isn't a real date, written as 2027-01-15"
      :bad_side => "the side isn't C or P"
      :bad_strike => "the strike isn't dollars with three places and no leading zero, as in 42.500"
      :strike_too_large => "the strike's tenths of a cent don't fit in 63 bits"
    }
  }
}

fn is_root(text: Str) -> Bool {
  claim result == is_root_spelling(text)

  text.get(0) is some('A'..='Z') and text.bytes.all(byte => byte is 'A'..='Z' | '0'..='9')
}

pub spec fn is_root_spelling(text: [u8]) -> Bool {
  text.size > 0 and every at, byte in text { 'A' <= byte <= 'Z' or (at > 0 and '0' <= byte <= '9') }
}

// The only spelling of a symbol.
pub spec fn spelling(symbol: Symbol) -> [u8] {
  after_expiry = [side_spelling(symbol.side)] + [':'] + strike_spelling(symbol.strike)
  symbol.root.bytes + [':'] + (time.date_text(symbol.expiry) + [':'] + after_expiry)
}

spec fn side_spelling(side: Side) -> u8 {
  if side is :call { 'C' } else { 'P' }
}

pub Symbol is Shown {
  fn text(self) -> Text {
    claim result.bytes == spelling(self)

    "{@root}:{@expiry}:{@side.flag}:{strike_text(@strike)}"
  }
}

pub fn Symbol.parse(text: Str) -> Symbol fails SymbolError {
  claim if succeeds { text.bytes == spelling(result) }
  claim every symbol: Symbol {
    if text.bytes == spelling(symbol) { succeeds and result == symbol }
  } by {
    spelling_has_four_parts(text, symbol)
  }

  claim if fails reason { reason == first_fault(text) }

  (root, after_root) = split_part(text)
  (expiry, after_expiry) = split_part(after_root)
  (side, strike) = split_part(after_expiry)

  Symbol {
    root: Root.of(root) else fail :bad_root,
    expiry: time.Date.parse(expiry) else fail :bad_expiry,
    side: match side {
      "C" => :call
      "P" => :put
      else => fail :bad_side
    },
    strike: parse_strike(strike) catch problem {
      match problem {
        :malformed => fail :bad_strike
        :too_large => fail :strike_too_large
      }
    },
  }
}

// The reason to give for a text that isn't a symbol.
spec fn first_fault(text: [u8]) -> SymbolError {
  (root, some(after_root)) = text.cut(':') else return :missing_part
  (expiry, some(after_expiry)) = after_root.cut(':') else return :missing_part
  (side, some(strike)) = after_expiry.cut(':') else return :missing_part
  if not is_root_spelling(root) { return :bad_root }
  if time.parsed_date(expiry) is none { return :bad_expiry }
  if side != "C" and side != "P" { return :bad_side }
  if has_strike_form(strike) { :strike_too_large } else { :bad_strike }
}

// Returns what comes before the first colon, and what comes after it.
fn split_part(text: Str) -> (Str, Str) fails SymbolError {
  (part, rest) = text.cut(':')
  (part, rest else fail :missing_part)
}

// The rest of this file is only for the proofs.

proof fn spelling_has_four_parts(text: [u8], symbol: Symbol) {
  spec expiry = time.date_text(symbol.expiry)
  spec side = [side_spelling(symbol.side)]
  spec strike = strike_spelling(symbol.strike)
  spec after_expiry = side + [':'] + strike
  spec after_root = expiry + [':'] + after_expiry
  claim if text == spelling(symbol) { text.cut(':') == (symbol.root.bytes, some(after_root)) }
  claim after_root.cut(':') == (expiry, some(after_expiry))
  claim after_expiry.cut(':') == (side, some(strike))
  claim time.parsed_date(expiry) == symbol.expiry

  time.date_text_round_trip(symbol.expiry, expiry)
}
