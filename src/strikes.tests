test parse_strike {
  "42.500"               => 42_500
  "0.001"                => 1
  "0.000"                => 0
  "1000.050"             => 1_000_050
  "9223372036854775.807" => 9_223_372_036_854_775_807
}

test "a strike has only one spelling" {
  text = each("", ".", "42", "42.", "42.5", "42.5000", ".500", "042.500", "00.500", "+1.000")
  expect parse_strike(text) fails :malformed
}

test "a strike has only digits around its point" {
  text = each("-1.000", "1.-00", "1,000.000", " 1.000", "1.000 ", "1e3.000", "1.0.0", "４.000")
  expect parse_strike(text) fails :malformed
}

test "a strike that doesn't fit is refused, and not rounded" {
  text = each("9223372036854775.808", "9223372036854776.000", "99999999999999999999.000")
  expect parse_strike(text) fails :too_large
}

test "a strike's text parses back" (strike: Strike) {
  expect parse_strike(strike_text(strike)) == strike
}
