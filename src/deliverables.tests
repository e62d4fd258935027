fn parts_in(deliverable: Str) -> List<Part>? { read_parts(Text(deliverable), "ACME") }

test "a deliverable is read as its parts, in order" {
  expect parts_in("150 ACME") == [:shares(150, "ACME")]
  expect parts_in("40 BOLT + 310.00 USD") == [:shares(40, "BOLT"), :cash(310_000)]
  expect parts_in(" 40 BOLT+310.5 USD + 10  BOLT ")
    == [:shares(40, "BOLT"), :cash(310_500), :shares(10, "BOLT")]
}

test read_part {
  "0 USD"                => :cash(0)
  "5 USD"                => :cash(5000)
  "5.1 USD"              => :cash(5100)
  "5.01 USD"             => :cash(5010)
  "5.001 USD"            => :cash(5001)
  "007.500 USD"          => :cash(7500)
  "999999999999.999 USD" => :cash(999_999_999_999_999)
  "0 K2"                 => :shares(0, "K2")
  "5 USD1"               => :shares(5, "USD1")
  "000000000001 ACME"    => :shares(1, "ACME")
  "999999999999 ACME"    => :shares(999_999_999_999, "ACME")
}

test "a bad amount is unreadable" {
  shares = each("1,500", "1.5", "1.0", "1000000000000", "0000000000001", "-5", "1e3", "1_0", "５")
  expect parts_in("{shares} ACME") is none

  cash = each("-5", "5.", ".5", "3.1415", "5.-1", "1.2.3", "$5", "1000000000000.0")
  expect parts_in("{cash} USD") is none
}

test "a part is just an amount, spaces and a name" {
  text = each("150 acme", "5 usd", "150ACME", "150", "ACME", "ACME 150", "1 500 ACME", "5 2K")
  expect parts_in(text) is none
}

test "one bad part makes the whole deliverable unreadable" {
  text = each("150 ACME +", "+5 ACME", "5 A ++ 5 B", "150 ACME and cash", "5 ZED + cash", "+")
  expect parts_in(text) is none
}

test "no other blank counts as a space" {
  blank = each("\t", "\n", "\r", "\u{a0}")
  expect parts_in(each("{blank}5 ACME", "5{blank}ACME", "5 {blank}ACME", "5 ACME{blank}")) is none
}

test "USD is unreadable under a company of that name, and only there" {
  expect read_parts("5 BOLT", "USD") == [:shares(5, "BOLT")]
  expect read_parts(each("150 USD", "5 BOLT + 1.50 USD"), "USD") is none
  expect read_parts("150 USD", "BOLT") == [:cash(150_000)]
}
