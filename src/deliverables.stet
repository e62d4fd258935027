// Reads a row's deliverable, such as "40 BOLT + 310.00 USD", as cash and shares.

import ./adjustments { Adjustment }
import ./symbols { Root }

// Money in whole tenths of a cent, so 42_500 is $42.50.
pub type Money = Int where it >= 0

pub type ShareCount = Int where it >= 0

pub type Part = cash(Money) | shares(count: ShareCount, name: Root)

const cash_name = "USD"
const max_digits = 12

// Returns the parts in the order that they're written, or none if any of them is unreadable.
internal fn read_parts(row: Adjustment) -> List<Part>? {
  var parts = List<Part>()
  for text in row.deliverable.split('+') {
    part = try read_part(text)

    // Under a company that's named USD, this could as well mean its shares.
    if part is :cash(_) and row.underlying == cash_name { return none }
    parts.push(part)
  }

  parts
}

fn read_part(text: Str) -> Part? {
  (amount, some(rest)) = text.trim_chars(" ").cut(' ') else return none
  name = try Root.of(rest.trim_start_chars(" "))
  if name == cash_name {
    :cash(try read_cash(amount))
  } else {
    :shares(try read_whole(amount), name)
  }
}

fn read_cash(amount: Str) -> Money? {
  (whole, after_point) = amount.cut('.')
  dollars = try read_whole(whole)
  places = after_point else return dollars * 1000
  scale = match places.size {
    1 => 100
    2 => 10
    3 => 1
    else => return none
  }

  dollars * 1000 + (try places.parse_digits(10)) * scale
}

fn read_whole(digits: Str) -> Int? {
  if digits.size > max_digits { none } else { digits.parse_digits(10) }
}
