// Runs the real provider against a fake socket.

import grants { FakePeer, fake_peer }
import option_chain { AdjustmentTable, Book, NetworkFeed, QuoteFeed, Symbol, symbols_in }
import sim
import tasks

with Net = FakePeer {}

// The last root begins with END.
const listing = "ACME1:2027-01-15:C:42.500\nENDO:2027-01-15:P:5.000\nEND\n"
const listed: List<Text> = ["ACME1:2027-01-15:C:42.500", "ENDO:2027-01-15:P:5.000"]

fn subscribe(provider: NetworkFeed = NetworkFeed {}) -> List<Text> {
  with QuoteFeed = provider { symbols_in(QuoteFeed.subscribe(fake_peer())) }
}

test "subscribing returns the listing and hangs up" {
  Net.incoming = copy listing.bytes
  Net.stays_open = each(false, true)
  expect subscribe() == listed
  expect Net.sent == "SUBSCRIBE\n" and Net.open == 0
}

test "lines may end in CR LF" {
  Net.incoming = copy listing.replace("\n", "\r\n").bytes
  expect subscribe() == listed
}

test "a listing may be empty" {
  Net.incoming = copy "END\n".bytes
  expect subscribe().is_empty()
}

test "a listing that stops at any byte is refused" {
  Net.incoming = copy listing.bytes[..each(0..listing.size)]
  expect subscribe() fails :cut_off
  expect Net.open == 0
}

test "a damaged or blank line is rejected alone" {
  Net.incoming = concat(["AC", [0xff], "ME:2027-01-15:C:1.000\n\n", listing])
  book = Book.of(AdjustmentTable.of([]), subscribe())
  expect book.rejects.map(reject => (reject.text, reject.reason))
    == [("AC\u{fffd}ME:2027-01-15:C:1.000", :bad_root), ("", :missing_part)]
  expect book.has(Symbol.parse(listed[0])) and book.has(Symbol.parse(listed[1]))
}

test "a feed that isn't listening is unreachable" {
  Net.connect.answer_next(:refused(:not_listening))
  expect subscribe() fails :unreachable(:refused(:not_listening))
}

test "a feed that goes silent times out" {
  Net.incoming = copy "ACME1:2027-01-15:C:42.500\n".bytes
  Net.stays_open = true
  sim.set_max_delay(0s)
  start = Clock.monotonic()
  expect subscribe(NetworkFeed { idle_timeout: 2s }) fails :timed_out
  expect Clock.monotonic() - start == 2s and Net.open == 0
}

test "a caller can limit the whole subscription" {
  Net.stays_open = true
  sim.set_max_delay(0s)
  start = Clock.monotonic()
  expect tasks.limit_waits(1s, () => subscribe()) fails :timed_out
  expect Clock.monotonic() - start == 1s
}

test "a canceled subscription says so" {
  match each(0..3) {
    0 => Net.connect.answer_next(:canceled)
    1 => Net.write.answer_next(:canceled)
    else => Net.read.answer_next(:canceled)
  }

  expect subscribe() fails :canceled
}

test "whatever the network does, a listing is whole or refused" {
  Net.incoming = copy listing.bytes
  symbols = simulate(() => subscribe()) catch _ { return }
  expect symbols == listed
}
