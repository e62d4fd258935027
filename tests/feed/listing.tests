// Runs the real provider against a fake socket.

import grants { FakePeer, fake_peer }
import net
import option_chain { AdjustmentTable, Book, NetworkFeed, QuoteFeed, Symbol, symbols_in }
import sim
import tasks

with Net = FakePeer {}

// The last root begins with END.
const listing = "ACME1:2027-01-15:C:42.500\nENDO:2027-01-15:P:5.000\nEND\n"
const listed: List<Text> = ["ACME1:2027-01-15:C:42.500", "ENDO:2027-01-15:P:5.000"]

fn subscribe(provider: NetworkFeed = NetworkFeed {}) -> List<Text> {
  with QuoteFeed = provider { symbols_in(QuoteFeed.subscribe(fake_peer())) }
}

test "subscribing returns the listing and hangs up" {
  Net.incoming = copy listing.bytes
  Net.stays_open = each(false, true)
  expect subscribe() == listed
  expect Net.sent == "SUBSCRIBE\n" and Net.open == 0
}

test "lines may end in CR LF" {
  Net.incoming = copy listing.replace("\n", "\r\n").bytes
  expect subscribe() == listed
}

test "a listing may be empty" {
  Net.incoming = copy "END\n".bytes
  expect subscribe().is_empty()
}

test "a listing that stops at any byte is refused" {
  Net.incoming = copy listing.bytes[..each(0..listing.size)]
  expect subscribe() fails :cut_off
  expect Net.open == 0
}

// A tidier client might trim these, drop them, or take them for END.
const awkward_lines: List<Text> = [
  "",
  " ",
  " END",
  "END ",
  "END\t",
  "end",
  "End",
  "EN",
  "ENDO",
  "XEND",
  "END:",
  "\rEND",
  "END\rX",
  "END\u{0}",
  "\u{feff}END",
  "SUBSCRIBE",
  "# note",
  " ACME:2027-01-15:C:1.000",
  "ACME:2027-01-15:C:1.000 ",
  "acme:2027-01-15:c:1.000",
  "\u{feff}ACME:2027-01-15:C:1.000",
]

test "a line is passed on as it was sent, as often as it was sent" {
  line = each(awkward_lines)
  ending = each("\n", "\r\n")
  sent: List<Text> = [line, line, listed[0], listed[0], line]
  Net.incoming = copy "{sent.join(ending)}{ending}END{ending}".bytes
  expect subscribe() == sent
  expect Book.of(AdjustmentTable.of([]), sent).rejects.map(reject => reject.text)
    == [line, line, line]
}

test "only END itself ends a listing" {
  Net.incoming = copy "{listed[0]}\n{each(awkward_lines)}{each("\n", "\r\n")}".bytes
  expect subscribe() fails :cut_off
}

test "only the CR of a CR LF is dropped" {
  Net.incoming = copy "END\r\r\n\r\r\nEND\n".bytes
  expect subscribe() == ["END\r", "\r"]
}

test "nothing after END is part of the listing" {
  Net.incoming = copy "{listing}BOLT:2027-01-15:C:7.125\nEND\n".bytes
  expect subscribe() == listed
}

type Line = awkward(u8) | symbol(Bool) | other(Text)

fn text_of(line: Line) -> Text {
  match line {
    :awkward(pick) => awkward_lines[Int(pick) % awkward_lines.size]
    :symbol(is_second) => listed[Int(is_second)]
    :other(text) => "<{text.replace("\n", "")}>"  // The brackets keep it from being END.
  }
}

test "any lines come through, in pieces of any size" (lines: List<(Line, Bool)>, piece: u8) {
  wire = lines.map(((line, has_cr)) => "{text_of(line)}{if has_cr { "\r" } else { "" }}\n")
  for chunk in "{wire.join("")}END\n".bytes.chunks(Int(piece) + 1) { Net.later_replies.push(chunk) }
  expect subscribe() == lines.map(((line, _)) => text_of(line))
}

test "a damaged or blank line is rejected alone" {
  Net.incoming = concat(["AC", [0xff], "ME:2027-01-15:C:1.000\n\n", listing])
  book = Book.of(AdjustmentTable.of([]), subscribe())
  expect book.rejects.map(reject => (reject.text, reject.reason))
    == [("AC\u{fffd}ME:2027-01-15:C:1.000", :bad_root), ("", :missing_part)]
  expect book.has(Symbol.parse(listed[0])) and book.has(Symbol.parse(listed[1]))
}

test "a listing may reach its limits" {
  Net.incoming = copy "{listing}and what follows END isn't counted\n".bytes
  expect subscribe(NetworkFeed { max_lines: 2, max_bytes: listing.size }) == listed
}

test "a listing with too many lines is refused, and not shortened" {
  Net.incoming = copy listing.bytes
  limit = Size(each(0..2))
  expect (subscribe(NetworkFeed { max_lines: limit }) fails e) and e == :too_many_lines(limit)
  expect Net.open == 0
}

test "a listing with too many bytes is refused, and not shortened" {
  Net.incoming = copy listing.bytes
  limit = Size(each(0..listing.size))
  expect (subscribe(NetworkFeed { max_bytes: limit }) fails e) and e == :too_many_bytes(limit)
  expect Net.open == 0
}

test "a line that's too long is refused without waiting for its end" {
  Net.incoming = copy "A".repeat(101).bytes
  Net.stays_open = true
  expect subscribe(NetworkFeed { max_bytes: 100 }) fails :too_many_bytes(100)
}

test "a feed that isn't listening is unreachable" {
  Net.connect.answer_next(:refused(:not_listening))
  expect subscribe() fails :unreachable(:refused(:not_listening))
}

test "a feed that goes silent times out" {
  Net.incoming = copy "ACME1:2027-01-15:C:42.500\n".bytes
  Net.stays_open = true
  sim.set_max_delay(0s)
  start = Clock.monotonic()
  expect subscribe(NetworkFeed { idle_timeout: 2s }) fails :timed_out
  expect Clock.monotonic() - start == 2s and Net.open == 0
}

test "the default idle timeout is 30 seconds" {
  Net.stays_open = true
  sim.set_max_delay(0s)
  start = Clock.monotonic()
  expect subscribe() fails :timed_out
  expect Clock.monotonic() - start == 30s
}

// Holds each read back for 29 seconds.
type SlowNet {}

SlowNet is Net {
  forward connect,
    write,
    close,
    listen,
    listen_as,
    accept,
    connect_public,
    write_pieces,
    write_counted,
    read_some,
    peek,
    write_some,
    wait_for_any,
    wait_for_close,
    bytes_written,
    unacked_bytes,
    peer_key,
    cancel_on_close,
    shutdown,
    cancel_holder,
    reset_on_close,
    is_open,
    keep_open,
    attach_to_task

  fn read(self, connection: net.Conn, edit into: List<u8>, max_bytes: Int) -> Net.read {
    Sim.delay(29_000)
    Net.read(connection, edit into, max_bytes)
  }
}

test "a slow feed doesn't time out while it keeps sending, even within a line" {
  for byte in listing.bytes { Net.later_replies.push([byte]) }
  sim.set_max_delay(0s)
  start = Clock.monotonic()
  with Net = SlowNet {} { expect subscribe() == listed }
  expect Clock.monotonic() - start == 29s * listing.size
}

test "a caller can limit the whole subscription" {
  Net.stays_open = true
  sim.set_max_delay(0s)
  start = Clock.monotonic()
  expect tasks.limit_waits(1s, () => subscribe()) fails :timed_out
  expect Clock.monotonic() - start == 1s
}

test "a canceled subscription says so" {
  match each(0..3) {
    0 => Net.connect.answer_next(:canceled)
    1 => Net.write.answer_next(:canceled)
    else => Net.read.answer_next(:canceled)
  }

  expect subscribe() fails :canceled
}

test "whatever the network does, a listing is whole or refused" {
  Net.incoming = copy listing.bytes
  symbols = simulate(() => subscribe()) catch _ { return }
  expect symbols == listed
}
