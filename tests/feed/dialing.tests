// Runs the real provider on a simulated network, where the feed is dialed by TLS.

import fake_net { FakeTls, Network }
import grants
import net
import option_chain { FeedError, NetworkFeed, QuoteFeed, symbols_in }
import sim
import tasks

with fake_net

const port = 7411

fn subscribe(provider: NetworkFeed) -> List<Text> {
  feed = grants.peer("quotes.example", port)
  with QuoteFeed = provider { symbols_in(QuoteFeed.subscribe(feed)) }
}

// Sends these bytes to one subscriber, and hangs up.
fn serve(listener: net.Conn, sent: [u8]) {
  :ok(identity) = Tls.load_identity("feed.pem", "feed.key") else panic("the fake reads no files")
  :ok(subscriber) = Net.accept(listener) else return
  :secured = Tls.accept(subscriber, identity, [], none) else return
  _ = subscriber.next() catch _ { return }
  subscriber.add(sent) catch e { panic("{e}") }
}

fn subscribe_to(sent: [u8]) -> List<Text> {
  Network.set_faults(fake_net.no_faults)
  listener = net.listen("127.0.0.1", port)
  tasks.all(() => subscribe(NetworkFeed {}), () => serve(listener, sent)).0
}

const listing = "ACME1:2027-01-15:C:42.500\nEND\n"

test "a listing comes through TLS whole, or is refused" {
  expect subscribe_to(listing) == ["ACME1:2027-01-15:C:42.500"]
  expect subscribe_to(listing.bytes[..each(0..listing.size)]) fails FeedError.cut_off
}

test "a feed with another host's certificate is refused"
    with Tls = FakeTls { names: ["other.example"] } {
  expect subscribe_to(listing) fails FeedError.unreachable(:tls_failed(_))
}

fn wait_before_giving_up(idle_timeout: Duration) -> Duration {
  Network.set_faults(fake_net.no_faults)
  sim.set_max_delay(0s)
  start = Clock.monotonic()
  expect subscribe(NetworkFeed { idle_timeout }) fails :unreachable(:timed_out)
  Clock.monotonic() - start
}

test "a feed that doesn't answer the dial is given up on after idle_timeout" {
  Network.dials(port, 0, [:silent])
  idle_timeout = each(1s, 30s, 2m)
  expect wait_before_giving_up(idle_timeout) == idle_timeout
}

// When a feed hangs, its machine still takes the call. Stet never allows a handshake over 25 s.
test "a feed that doesn't answer the handshake is given up on after idle_timeout" {
  _listener = net.listen("127.0.0.1", port)
  idle_timeout = each(1s, 20s, 2m)
  expect wait_before_giving_up(idle_timeout) == min(idle_timeout, 25s)
}

test "a caller's limit stops the dialing sooner" {
  Network.dials(port, 0, [:silent])
  limit = each(1s, 15s)
  expect tasks.limit_waits(limit, () => wait_before_giving_up(2m)) == limit
}
