test "a symbol packs a root, an expiry, a side and a strike" {
  symbol = Symbol.parse("ACME1:2027-01-15:C:42.500")
  expect symbol.root == "ACME1" and symbol.side == :call and symbol.strike == 42_500
  expect symbol.expiry == time.Date { year: 2027, month: 1, day: 15 }
  expect Symbol.parse("X:2028-02-29:P:0.001").side == :put
}

test "formatting a parsed symbol gives back the text" {
  text = each(
    "ACME1:2027-01-15:C:42.500",
    "X:2028-02-29:P:0.001",
    "B2B:0000-01-01:C:0.000",
    "LONGERROOT12:9999-12-31:P:9223372036854775.807",
  )

  expect "{Symbol.parse(text)}" == text
}

test "every symbol's text parses back" (expiry: time.Date, side: Side, strike: Strike) {
  symbol = Symbol { root: each("A", "ACME", "ACME12"), expiry, side, strike }
  expect Symbol.parse(symbol.text()) == symbol
}

fn reason_for(text: Str) -> SymbolError? {
  _ = Symbol.parse(text) catch reason { return reason }
  none
}

test reason_for {
  ""                                        => :missing_part
  "ACME:2027-01-15:C"                       => :missing_part
  ":2027-01-15:C:42.500"                    => :bad_root
  "acme:2027-01-15:C:42.500"                => :bad_root
  "ACme:2027-01-15:C:42.500"                => :bad_root
  "1ACME:2027-01-15:C:42.500"               => :bad_root
  " ACME:2027-01-15:C:42.500"               => :bad_root
  "ÄCME:2027-01-15:C:42.500"                => :bad_root
  "ACME:2027-02-29:C:42.500"                => :bad_expiry
  "ACME:2027-1-15:C:42.500"                 => :bad_expiry
  "ACME:20270115:C:42.500"                  => :bad_expiry
  "ACME:2027-01-15:c:42.500"                => :bad_side
  "ACME:2027-01-15:CP:42.500"               => :bad_side
  "ACME:2027-01-15::42.500"                 => :bad_side
  "ACME:2027-01-15:C:42.5"                  => :bad_strike
  "ACME:2027-01-15:C:42.500:"               => :bad_strike
  "ACME:2027-01-15:C:42.500\n"              => :bad_strike
  "ACME:2027-01-15:C:99999999999999999.000" => :strike_too_large
  "acme:2027-13-01:X:1"                     => :bad_root
}

test "each place in a root takes just the characters that it should" {
  capitals = "ABCDEFGHIJKLMNOPQRSTUVWXYZ"
  for code in 0..256 {
    char = Char(u8(code))
    is_capital = capitals.contains("{char}")
    is_allowed_later = is_capital or "0123456789".contains("{char}")
    expect (reason_for("{char}CME:2027-01-15:C:42.500") is none) == is_capital
    expect (reason_for("A{char}ME:2027-01-15:C:42.500") is none) == is_allowed_later
    expect (reason_for("ACM{char}:2027-01-15:C:42.500") is none) == is_allowed_later
  }
}
