// Reads a deliverable, such as "40 BOLT + 310.00 USD", as cash and shares.

import ./money { Money }
import ./symbols { Root, is_root_spelling }

// What one contract delivers, in the desk's own words, such as "150 ACME".
pub type Deliverable = Text where not it.is_blank(), "can't be blank"

pub type ShareCount = Int where it >= 0

pub type Part = cash(Money) | shares(count: ShareCount, name: Root)

const cash_name = "USD"
const max_digits = 12

// The text of each part, with its spaces.
pub spec fn part_texts(deliverable: Deliverable) -> List<List<u8>> { deliverable.bytes.parts('+') }

pub spec fn is_readable(deliverable: Deliverable, underlying: Root) -> Bool {
  every text in part_texts(deliverable) {
    is_part(text) and not (name_in(text) == "USD" and underlying == "USD")
  }
}

// Whether the text would be a readable deliverable, if a USD part were always cash.
pub spec fn has_deliverable_form(text: [u8]) -> Bool {
  every part in text.parts('+') { is_part(part) }
}

// Whether these are all of the parts that the deliverable spells, in order.
pub spec fn spells_parts(deliverable: Deliverable, parts: [Part]) -> Bool {
  parts.size == part_texts(deliverable).size
    and every at in 0..parts.size { spells_part(part_texts(deliverable)[at], parts[at]) }
}

spec fn spells_part(text: [u8], part: Part) -> Bool {
  match part {
    :cash(tenths) => name_in(text) == "USD" and tenths == tenths_in(amount_in(text))
    :shares(count, name) => name != "USD"
      and name.bytes == name_in(text)
      and count == value_of_digits(amount_in(text), 10)
  }
}

spec fn is_part(text: [u8]) -> Bool {
  if name_in(text) == "USD" { return is_cash(amount_in(text)) }
  is_root_spelling(name_in(text)) and has_digits(amount_in(text), 12)
}

// A part's amount is its first word, and its name is all the rest.
spec fn amount_in(text: [u8]) -> [u8] { text.trim_chars(" ").cut(' ').0 }

pub spec fn name_in(text: [u8]) -> [u8] {
  (text.trim_chars(" ").cut(' ').1 else []).trim_start_chars(" ")
}

spec fn is_cash(amount: [u8]) -> Bool {
  (dollars, after_point) = amount.cut('.')
  has_digits(dollars, 12) and if after_point is some(places) { has_digits(places, 3) }
}

spec fn tenths_in(amount: [u8]) -> Int {
  (dollars, after_point) = amount.cut('.')
  places = (after_point else []) + ['0', '0', '0']
  1000 * value_of_digits(dollars, 10)
    + 100 * digit_of(places[0])
    + 10 * digit_of(places[1])
    + digit_of(places[2])
}

spec fn has_digits(text: [u8], most: Int) -> Bool {
  1 <= text.size <= most and every byte in text { '0' <= byte <= '9' }
}

// Returns the parts in the order that they're written, or none if any of them is unreadable.
internal fn read_parts(deliverable: Deliverable, underlying: Root) -> List<Part>? {
  claim (result is not none) == is_readable(deliverable, underlying)
  claim if result is some(parts) { spells_parts(deliverable, parts) }

  var parts = List<Part>()
  for text in deliverable.split('+') {
    part = try read_part(text)

    // Under a company that's named USD, this could as well mean its shares.
    if part is :cash(_) and underlying == cash_name { return none }
    parts.push(part)
  }

  parts
}

// The code for `has_deliverable_form`. It takes any text, such as a cell that's in another column.
internal fn check_has_deliverable_form(text: Str) -> Bool {
  claim result == has_deliverable_form(text)

  text.split('+').all(part => read_part(part) is not none)
}

fn read_part(text: Str) -> Part? {
  claim (result is not none) == is_part(text)
  claim if result is some(part) { spells_part(text, part) }

  (amount, some(rest)) = text.trim_chars(" ").cut(' ') else return none
  name = try Root.of(rest.trim_start_chars(" "))
  if name == cash_name {
    :cash(try read_cash(amount))
  } else {
    :shares(try read_whole(amount), name)
  }
}

fn read_cash(amount: Str) -> Money? {
  claim (result is not none) == is_cash(amount)
  claim if result is some(tenths) { tenths == tenths_in(amount) }

  (whole, after_point) = amount.cut('.')
  dollars = try read_whole(whole)
  places = after_point else return dollars * 1000
  scale = match places.size {
    1 => 100
    2 => 10
    3 => 1
    else => return none
  }

  dollars * 1000 + (try places.parse_digits(10)) * scale
}

fn read_whole(digits: Str) -> Int? {
  claim (result is not none) == has_digits(digits, 12)
  claim if result is some(number) {
    number == value_of_digits(digits, 10) and 0 <= number < 1_000_000_000_000
  }

  if digits.size > max_digits { none } else { digits.parse_digits(10) }
}
