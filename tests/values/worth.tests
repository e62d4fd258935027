// A root's worth, and the reasons that it may have none.

import option_chain { Money, Prices, Root }
import ../desk { no_prices, prices_with, table_with, usual_prices }

fn usual_worth(root: Root) -> Money { table_with().worth(root, usual_prices) }

fn worth_of(deliverable: Str, prices: Prices = usual_prices) -> Money {
  table_with("ACME9,ACME,\"{deliverable}\"").worth("ACME9", prices)
}

test usual_worth {
  "ACME"  => 3_000_000
  "ACME1" => 4_500_000
  "ACME2" => 595_000
  "BOLT"  => 712_500
  "OLDCO" => 178_125
}

test "an unlisted root has no worth, even if it has a price" {
  prices = each(no_prices, usual_prices, prices_with("ACME3", 30_000))
  expect table_with().worth("ACME3", prices) fails :unlisted
}

test "a name's price is never looked up through the table" {
  adjustments = table_with("ACME,ACME,5400.00 USD\nK2,KTWO,100 K2")
  expect adjustments.worth("ACME", each(usual_prices, no_prices)) == 5_400_000
  expect adjustments.worth("ACME1", usual_prices) == 4_500_000
  expect adjustments.worth("ACME1", no_prices) fails :missing_price("ACME")
  expect adjustments.worth("K2", Map.of_pairs([("KTWO", 1000)])) fails :missing_price("K2")
  expect adjustments.worth("K2", Map.of_pairs([("K2", 1000)])) == 100_000
}

test "every part counts, even if its name comes twice" {
  expect worth_of(" 40 BOLT+310.5 USD + 10  BOLT ") == 666_750
  expect worth_of("1 USD + 0.001 USD") == 1001
  expect worth_of("0 USD") == 0
}

test "the first name that lacks a price is given, even for no shares" {
  deliverable = each("5 ZED + 5 YAK", "5 ACME + 5 ZED + 5 YAK", "0 ZED")
  expect worth_of(deliverable) fails :missing_price("ZED")
}

test "an unreadable deliverable has no worth, and its table is accepted" {
  deliverable = each(
    "1,500 ACME",
    "1.5 ACME",
    "150 acme",
    "150ACME",
    "150 ACME +",
    "-5 USD",
    "5. USD",
    "3.1415 USD",
    "1000000000000 ACME",
    "150 ACME and cash",
    "5 ZED + cash",
  )

  expect worth_of(deliverable) fails :unreadable_deliverable
}

test "a company named USD doesn't change what cash is worth" {
  adjustments = table_with("USD1,USD,150 USD")
  prices = prices_with("USD", 20_000)
  expect adjustments.worth("USD", prices) == 2_000_000
  expect adjustments.worth("USD", usual_prices) fails :missing_price("USD")
  expect adjustments.worth("ACME2", prices) == 595_000
  expect adjustments.worth("USD1", prices) fails :unreadable_deliverable
  expect table_with("USD,BOLT,150 USD").worth("USD", prices) == 150_000
}

test "a worth is exact up to 63 bits, and too large after that" {
  highest = prices_with("ACME", 92_233_720_368_547_758)
  expect table_with().worth("ACME", highest) == 9_223_372_036_854_775_800
  expect table_with()
    .worth("ACME", prices_with("ACME", 92_233_720_368_547_759)) fails :worth_too_large

  expect worth_of("100 ACME + 0.007 USD", highest) == Int.max_value()
  expect worth_of("100 ACME + 0.008 USD + 0 USD", highest) fails :worth_too_large
}

test "a missing price is given before a worth that's too large" {
  prices = prices_with("ACME", Int.max_value())
  expect worth_of("999999999999 ACME + 1 BOLT", prices) fails :worth_too_large
  expect worth_of("999999999999 ACME + 1 ZED", prices) fails :missing_price("ZED")
}
