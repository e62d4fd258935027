// What exercising a contract gains.

import option_chain { Money, Prices, Symbol, ValueTooLarge, WorthError }
import ../desk { no_prices, prices_with, table_with, usual_prices }

fn value_of(text: Str, prices: Prices) -> Money {
  table_with("ACME9,ACME,junk").intrinsic_value(Symbol.parse(text), prices)
}

fn usual_value(text: Str) -> Money { value_of(text, usual_prices) }

test usual_value {
  "ACME:2027-01-15:C:40.000"               => 0
  "ACME:2027-01-15:P:40.000"               => 1_000_000
  "ACME1:2027-01-15:C:40.000"              => 500_000
  "ACME1:2027-01-15:P:40.000"              => 0
  "ACME1:2027-01-15:C:45.000"              => 0
  "ACME1:2027-01-15:P:45.000"              => 0
  "ACME1:2027-01-15:C:0.000"               => 4_500_000
  "OLDCO:2027-01-15:P:7.125"               => 534_375
  "ACME:2027-01-15:C:9223372036854775.807" => 0
  "ACME:2027-01-15:P:92233720368547.759"   => 9_223_372_036_851_775_900
}

test "a value is too large only if it doesn't itself fit" {
  expect usual_value("ACME:2027-01-15:P:9223372036854775.807") fails ValueTooLarge {}

  // The cost is 93 more than the largest Int.
  put = Symbol.parse("CASH:2027-01-15:P:92233720368547.759")
  expect table_with("CASH,CASH,0.093 USD").intrinsic_value(put, no_prices) == Int.max_value()
  expect table_with("CASH,CASH,0.092 USD").intrinsic_value(put, no_prices) fails ValueTooLarge {}
}

test "a contract whose root has no worth gives that reason" {
  rest = "2027-01-15:{each("C", "P")}:{each("0.000", "92233720368547.759", "9223372036854775.807")}"
  expect value_of("ACME3:{rest}", usual_prices) fails WorthError.unlisted
  expect value_of("ACME9:{rest}", usual_prices) fails WorthError.unreadable_deliverable
  expect value_of("ACME1:{rest}", no_prices) fails WorthError.missing_price("ACME")
  expect value_of(
    "ACME:{rest}",
    prices_with("ACME", 92_233_720_368_547_759),
  ) fails WorthError.worth_too_large
}
