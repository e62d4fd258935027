// Strikes, and how a symbol spells them.

// A price in whole tenths of a cent, so 42_500 is $42.50.
pub type Strike = Int where it >= 0

pub type StrikeError = malformed | too_large

const tenths_per_dollar = 1000

// The only spelling of a strike: the dollars with no leading zero, a point, and three places.
pub spec fn strike_spelling(tenths: Int) -> [u8] {
  decimal(tenths / 1000) + ['.'] + zero_padded(tenths % 1000, 3)
}

// Whether the text looks like a strike, however large that strike would be.
pub spec fn has_strike_form(text: [u8]) -> Bool {
  (whole, some(places)) = text.cut('.') else return false
  (every byte in whole { '0' <= byte <= '9' })
    and (whole.size == 1 or (whole.size > 1 and whole[0] != '0'))
    and places.size == 3
    and every byte in places { '0' <= byte <= '9' }
}

pub fn strike_text(strike: Strike) -> Text {
  claim result.bytes == strike_spelling(strike)

  "{strike / tenths_per_dollar}.{(strike % tenths_per_dollar).zero_pad(3)}"
}

// Other spellings, such as 42.5 and 042.500, are refused because they wouldn't format back to the
// same text.
pub fn parse_strike(text: Str) -> Strike fails StrikeError {
  claim if succeeds { text.bytes == strike_spelling(result) }
  claim every strike: Strike {
    if text.bytes == strike_spelling(strike) { succeeds and result == strike }
  } by {
    spelling_has_two_parts(text, strike)
  }

  claim if fails reason { (reason is :too_large) == has_strike_form(text) }

  (whole, after_point) = text.cut('.')
  places = after_point else fail :malformed
  if not is_digits(whole) or places.size != 3 { fail :malformed }
  if whole.size > 1 and whole[0] == '0' { fail :malformed }

  tenths = places.parse_digits(10) else fail :malformed
  dollars = whole.parse_digits(10) else fail :too_large
  if dollars > (Int.max_value() - tenths) / tenths_per_dollar { fail :too_large }
  proof one_decimal(whole)
  proof three_digits_are_padded(places)
  dollars * tenths_per_dollar + tenths
}

fn is_digits(text: Str) -> Bool { text.size > 0 and text.bytes.all(byte => byte.is_digit()) }

// The rest of this file is only for the proofs.

proof fn three_digits_are_padded(places: [u8]) {
  require places.size == 3, every byte in places { '0' <= byte <= '9' }

  spec value = value_of_digits(places, 10)
  claim value < 1000 and places == zero_padded(value, 3)
}

proof fn spelling_has_two_parts(text: [u8], strike: Strike) {
  spec whole = decimal(strike / 1000)
  spec places = zero_padded(strike % 1000, 3)
  claim if text == strike_spelling(strike) { text.cut('.') == (whole, some(places)) }
  claim every byte in whole + places { '0' <= byte <= '9' }
  claim whole.size == 1 or whole[0] != '0', places.size == 3
  claim whole.parse_digits(10) == strike / 1000, places.parse_digits(10) == strike % 1000
}
