import ../tests/desk { january }

const february = Date { year: 2027, month: 2, day: 5 }

fn acme_chain(texts: [Str]) -> Chain {
  var chain = Chain.new("ACME", :standard)
  for text in texts { chain.add(Symbol.parse(text)) }
  chain
}

test "a call and a put are paired at their strike" {
  chain = acme_chain(["ACME:2027-01-15:P:40.000", "ACME:2027-01-15:C:40.000"])
  pair = Pair {
    strike: 40_000,
    call: Symbol.parse("ACME:2027-01-15:C:40.000"),
    put: Symbol.parse("ACME:2027-01-15:P:40.000"),
  }

  expect chain.pairs(january) == [pair] and chain.pair(january, 40_000) == pair
}

test "a tenth of a cent, or another expiry, keeps a call and a put apart" {
  put = each("ACME:2027-01-15:P:40.001", "ACME:2027-02-05:P:40.000")
  chain = acme_chain(["ACME:2027-01-15:C:40.000", put])
  expect chain.pair(january, 40_000) is some(Pair { call: some(_), put: none, .. })
  expect chain.has(Symbol.parse(put))
}

test "expiries are in order of date, and strikes in order of value" {
  chain = acme_chain([
    "ACME:2028-01-01:C:40.000",
    "ACME:2027-02-05:C:100.000",
    "ACME:2027-02-05:P:9.500",
    "ACME:2027-01-15:C:40.000",
    "ACME:2027-02-05:C:40.000",
  ])

  expect chain.expiries() == [january, february, Date { year: 2028, month: 1, day: 1 }]
  expect chain.pairs(february).map(pair => pair.strike) == [9500, 40_000, 100_000]
}

test "a chain has only what was added, and has it once" {
  chain = acme_chain(["ACME:2027-01-15:C:40.000", "ACME:2027-01-15:C:40.000"])
  expect chain.pairs(january).size == 1
  expect chain.pairs(february).is_empty() and chain.pair(january, 45_000) is none
  expect not chain.has(Symbol.parse(each("ACME:2027-01-15:P:40.000", "ACME1:2027-01-15:C:40.000")))
}
