// What the quote feed says on the wire. It's sent SUBSCRIBE, and answers with a symbol on each line
// and then END.

import error
import grants
import net
import streams
import system
import tasks

pub type FeedError =
  | unreachable(grants.ConnectError)
  | cut_off  // The connection ended or broke before the listing did.
  | timed_out
  | canceled

pub FeedError is Shown {
  fn text(self) -> Text {
    match self {
      :unreachable(reason) => "couldn't reach the quote feed: {reason}"
      :cut_off => "the quote feed's listing was cut off"
      :timed_out => "the quote feed didn't answer in time"
      :canceled => "the subscription was canceled"
    }
  }
}

// Returns every line before END, whether or not it's a valid symbol.
pub fn fetch_listing(feed: grants.Peer, idle_timeout: Duration) -> List<Text> fails FeedError {
  connection = feed.connect() catch reason {
    if reason is :canceled { fail :canceled }
    fail :unreachable(reason)
  }

  listing = request_listing(connection, idle_timeout) catch reason {
    Net.close(connection)
    fail reason
  }

  Net.close(connection)
  listing
}

fn request_listing(connection: net.Conn, idle_timeout: Duration) -> List<Text> fails FeedError {
  within_timeout(idle_timeout, () => connection.add("SUBSCRIBE\n"))

  var lines = streams.LineReader.new(system.no_limit), listing = List<Text>()
  loop {
    line = next_line(connection, edit lines, idle_timeout)
    if line == "END" { return listing }
    listing.push(line)
  }
}

// Bytes that aren't UTF-8 become U+FFFD, which no symbol has, so that line alone is rejected later.
fn next_line(connection: net.Conn, edit lines: streams.LineReader, idle_timeout: Duration) -> Text
    fails FeedError {
  // A close fails here, so that an unfinished line is never returned. It could be the start of
  // ENDO:2027-01-15:C:5.000, and be taken for END.
  _ = lines.next(
    () => within_timeout(idle_timeout, () => connection.next()) else fail FeedError.cut_off
  ) catch streams.LineTooLong(_) {
    panic("the reader has no limit")
  }

  lines.line().utf8_lossy()
}

fn within_timeout<R: Owned>(timeout: Duration, wait: fn() -> R fails error.Error) -> R
    fails FeedError {
  tasks.limit_waits(timeout, wait) catch problem {
    match problem.cause {
      :timed_out => fail :timed_out
      :stopped => fail :canceled
      else => fail :cut_off
    }
  }
}
