// What the quote feed says on the wire. It's sent SUBSCRIBE, and answers with a symbol on each line
// and then END.

import error
import grants
import net
import streams
import tasks

pub type FeedError =
  | unreachable(grants.ConnectError)
  | cut_off  // The connection ended or broke before the listing did.
  | timed_out
  | canceled
  | too_many_lines(max_lines: Size)
  | too_many_bytes(max_bytes: Size)

pub FeedError is Shown {
  fn text(self) -> Text {
    match self {
      :unreachable(reason) => "couldn't reach the quote feed: {reason}"
      :cut_off => "the quote feed's listing was cut off"
      :timed_out => "the quote feed didn't answer in time"
      :canceled => "the subscription was canceled"
      :too_many_lines(max_lines) =>
        "the quote feed listed more than {max_lines} lines, which is NetworkFeed's max_lines"
      :too_many_bytes(max_bytes) =>
        "the quote feed sent more than {max_bytes} bytes, which is NetworkFeed's max_bytes"
    }
  }
}

// A listing is held in memory, so one that never ended would stop the program if it had no limits.
pub data Limits { idle_timeout: Duration, max_lines: Size, max_bytes: Size }

// The listing is every line from `next_line`, in order, up to the first that's exactly END.
pub spec fn is_all_that_was_read(listing: [Text]) -> Bool {
  next_line.calls.map(call => call.result) == listing.map(line => some(line)) + [some("END")]
    and not listing.has("END")
}

// Returns every line before END, whether or not it's a valid symbol.
pub fn fetch_listing(feed: grants.Peer, limits: Limits) -> List<Text> fails FeedError {
  claim if succeeds {
    is_all_that_was_read(result) and result.size <= limits.max_lines
  }

  connection = feed.connect_within([], limits.idle_timeout) catch reason {
    if reason is :canceled { fail :canceled }
    fail :unreachable(reason)
  }

  listing = request_listing(connection, limits) catch reason {
    Net.close(connection)
    fail reason
  }

  Net.close(connection)
  listing
}

fn request_listing(connection: net.Conn, limits: Limits) -> List<Text> fails FeedError {
  claim if succeeds {
    is_all_that_was_read(result) and result.size <= limits.max_lines
  }

  within_timeout(limits.idle_timeout, () => connection.add("SUBSCRIBE\n"))

  // Failing fast refuses a line that never ends.
  var lines = streams.LineReader.new_fail_fast(limits.max_bytes), listing = List<Text>()
  loop {
    invariant next_line.calls.map(call => call.result) == listing.map(kept => some(kept))

    line = next_line(connection, edit lines, limits)
    if line == "END" { return listing }
    if listing.size == limits.max_lines { fail :too_many_lines(limits.max_lines) }
    listing.push(line)
  }
}

// Bytes that aren't UTF-8 become U+FFFD, which no symbol has, so that line alone is rejected later.
fn next_line(connection: net.Conn, edit lines: streams.LineReader, limits: Limits) -> Text
    fails FeedError {
  claim if succeeds { result == lines.line().utf8_lossy() }

  // A close fails here, so that an unfinished line is never returned. It could be the start of
  // ENDO:2027-01-15:C:5.000, and be taken for END.
  _ = lines.next(
    () => within_timeout(limits.idle_timeout, () => connection.next()) else fail FeedError.cut_off
  ) catch streams.LineTooLong(_) {
    fail :too_many_bytes(limits.max_bytes)
  }

  if lines.at > limits.max_bytes { fail :too_many_bytes(limits.max_bytes) }
  lines.line().utf8_lossy()
}

fn within_timeout<R: Owned>(timeout: Duration, wait: fn() -> R fails error.Error) -> R
    fails FeedError {
  tasks.limit_waits(timeout, wait) catch problem {
    match problem.cause {
      :timed_out => fail :timed_out
      :stopped => fail :canceled
      else => fail :cut_off
    }
  }
}
