// A fake quote feed for the tests of programs that use this package. A test gets it by saying
// `with option_chain`, and subscribes to `grants.fake_peer()`.

import sim

// The table that goes with `sample_symbols`.
pub const sample_adjustments: List<Adjustment> = [
  Adjustment { root: "ACME1", underlying: "ACME", deliverable: "150 ACME" },
  Adjustment { root: "ACME2", underlying: "BOLT", deliverable: "40 BOLT + 310.00 USD" },
  Adjustment { root: "OLDCO", underlying: "BOLT", deliverable: "25 BOLT" },
]

// These have the cases that a desk's tools tend to get wrong.
pub const sample_symbols: List<Text> = [
  "ACME:2027-01-15:C:40.000",
  "ACME:2027-01-15:P:40.000",
  "ACME:2027-01-15:C:42.500",  // It has no put, though ACME1 has one at this strike.
  "ACME:2027-02-19:P:40.000",
  "ACME1:2027-01-15:C:40.000",
  "ACME1:2027-01-15:P:40.000",
  "ACME1:2027-01-15:P:42.500",
  "ACME2:2027-01-15:C:40.000",  // A merger moved this root to BOLT.
  "ACME3:2027-01-15:C:40.000",  // The table doesn't have this root.
  "BOLT:2027-01-15:C:7.125",
  "BOLT:2027-01-15:P:7.125",
  "OLDCO:2027-01-15:P:7.125",  // It's adjusted, but has no digit.
  "ACME:2027-02-30:C:40.000",  // There's no such date.
]

// Set `symbols` to list others, or `failure` to make every subscription fail. Inside `simulate`,
// a listing may also be cut off.
pub shared data FakeFeed { symbols: List<Text> = sample_symbols, failure: FeedError? = none }

pub FakeFeed is QuoteFeed {
  fn subscribe(self, _feed: grants.Peer) -> QuoteFeed.subscribe {
    if @failure is some(reason) { return :failed(reason) }
    if sim.should_fail("listing") { return :failed(:cut_off) }
    :listed(@symbols)
  }
}

with QuoteFeed = replaceable(FakeFeed {})
