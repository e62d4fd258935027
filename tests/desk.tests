// The table and the prices that the tests of values share.

import option_chain { AdjustmentTable, Money, Prices, Root }

pub const usual_prices: Prices = Map.of_pairs([("ACME", 30_000), ("BOLT", 7125)])
pub const no_prices: Prices = Map()

// The usual prices, with one added or changed.
pub fn prices_with(name: Root, price: Money) -> Prices {
  var prices = usual_prices
  prices[name] = price
  prices
}

// The usual table, and any other lines of CSV.
pub fn table_with(rows: Str = "") -> AdjustmentTable {
  AdjustmentTable.from_csv("""
    root,underlying,deliverable
    ACME1,ACME,150 ACME
    ACME2,BOLT,40 BOLT + 310.00 USD
    OLDCO,BOLT,25 BOLT
    {rows}
    """)
}
