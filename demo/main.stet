// A program that uses the package. It subscribes to a quote feed, and prints the chains.

import cli
import grants
import io
import option_chain {
  AdjustmentTable, Book, Chain, NetworkFeed, QuoteFeed, strike_text, symbols_in,
}
import printf { replace_control_chars }
import settings

// Prints the option chains of a quote feed.
data Options {
  feed: settings.Peer,  // the feed's HOST:PORT
  table: cli.File,      // the desk's adjusted roots, as CSV
}

Options is cli.Cli

fn main() -> u8 {
  options = cli.read<Options>("chains") catch e { return cli.report(e) }
  adjustments = AdjustmentTable.from_csv(io.read_text(options.table.path()))

  // A feed on this machine is dialed in plain text, and any other by TLS.
  feed = grants.local_peer(options.feed.host, options.feed.port)
    else grants.peer(options.feed.host, options.feed.port)

  with QuoteFeed = NetworkFeed {} { print_book(load_book(feed, adjustments)) }
  0
}

fn load_book(feed: grants.Peer, take adjustments: AdjustmentTable) -> Book {
  Book.of(adjustments, symbols_in(QuoteFeed.subscribe(feed)))
}

fn print_book(book: Book) {
  for underlying in book.underlyings() {
    Console.print(underlying)
    for chain in book.chains_under(underlying) { print_chain(chain) }
  }

  unlisted = book.unlisted_chains()
  if not unlisted.is_empty() { Console.print("Unknown underlying") }
  for chain in unlisted { print_chain(chain) }

  if not book.rejects.is_empty() { Console.print("Rejected") }
  for reject in book.rejects {
    Console.print("  {replace_control_chars(reject.text)}: {reject.reason}")
  }
}

fn print_chain(chain: Chain) {
  terms: Text = match chain.terms {
    :standard => "standard"
    :adjusted(row) => "delivers {replace_control_chars(row.deliverable)}"
    :unlisted => "not in the table"
  }

  Console.print("  {chain.root} ({terms})")
  for expiry in chain.expiries() {
    Console.print("    {expiry}")
    for pair in chain.pairs(expiry) {
      call = if pair.call is none { "-" } else { "call" }
      put = if pair.put is none { "-" } else { "put" }
      Console.print("      {call.pad_end(4)} {strike_text(pair.strike).pad_start(9)}  {put}")
    }
  }
}
