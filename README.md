# option_chain
This Stet package groups a trading desk's option symbols into chains: by underlying, then by expiry, then by strike, with the call and the put paired. After a split or a merger, a root such as ACME1 is *adjusted*, and delivers something other than the usual 100 shares. The desk's table gives each such root a row, and the package keeps its chain apart, under the right underlying. It also dials the desk's quote feed, and values contracts at your share prices.

## Making a book of chains
Add the package with `stet add PATH/TO/THIS/FOLDER desk/option_chain`, and run this program.

```stet
import desk/option_chain { AdjustmentTable, Book }

fn main() {
  adjustments = AdjustmentTable.from_csv("root,underlying,deliverable\nACME1,ACME,150 ACME\n")
  book = Book.of(adjustments, [
    "ACME:2027-01-15:C:40.000",
    "ACME:2027-01-15:P:40.000",
    "ACME1:2027-01-15:C:40.000",
    "ACME3:2027-01-15:C:40.000",
    "ACME:2027-02-30:C:40.000",
  ])

  for chain in book.chains_under("ACME") {
    Console.print("The chain of {chain.root}")
    for expiry in chain.expiries() {
      for pair in chain.pairs(expiry) {
        if pair.call is some(call) { Console.print("  {call}") }
        if pair.put is some(put) { Console.print("  {put}") }
      }
    }
  }

  for chain in book.unlisted_chains() { Console.print("The table lacks {chain.root}") }
  for row in book.doubtful_rows() { Console.print("Check the row for {row.root}") }
  for reject in book.rejects { Console.print("Rejected: {reject.reason}") }
}
```

It prints:

```text
The chain of ACME
  ACME:2027-01-15:C:40.000
  ACME:2027-01-15:P:40.000
The chain of ACME1
  ACME1:2027-01-15:C:40.000
The table lacks ACME3
Rejected: the expiry isn't a real date, written as 2027-01-15
```

Check all three lists of problems, as the example does.
- An *unlisted* root ends in a digit but has no row, so its chain is under no underlying.
- A *doubtful* row has a readable deliverable that names shares, but never its underlying's, as in `ACME1,ACEM,150 ACME`. It's still filed and valued as it's written.
- A *reject* is a text that didn't parse.

A row such as `ACME,ACME,5400.00 USD` adjusts a root *in place*, so read a chain's `terms`, and not its name, to tell whether it's standard. A *sibling* is a root that ends in a digit, or whose row names another company. A table is refused if it names a sibling as an underlying, or if a root's rows disagree.

`book.add(text)` files one more symbol, and `book.chain(root)` finds one chain. `stet doc desk/option_chain` lists every call.

## Getting symbols from the feed
In package.stet, put `may use network, tasks` below the package's entry, and `may connect to quotes.example:7411` in your program's limits. Use your own feed's host, there and here.

```stet
import desk/option_chain { AdjustmentTable, Book, NetworkFeed, QuoteFeed, symbols_in }
import grants

// This gets the feed's whole listing, or fails with a FeedError.
fn load_book(feed: grants.Peer, take adjustments: AdjustmentTable) -> Book {
  Book.of(adjustments, symbols_in(QuoteFeed.subscribe(feed)))
}

fn main() {
  feed = grants.peer("quotes.example", 7411)  // This uses TLS, and peer_plaintext doesn't.
  book = with QuoteFeed = NetworkFeed {} { load_book(feed, AdjustmentTable.of([])) }
  Console.print("{book.underlyings()}")
}
```

In a .tests file beside it, `with option_chain` gives a test a fake feed, which lists standard, adjusted, unlisted and bad symbols. To choose your own, write `with QuoteFeed = option_chain.FakeFeed { symbols: […] }`, or set its `failure`.

```stet
import desk/option_chain

test "a merged root is under its new company" with option_chain {
  book = load_book(grants.fake_peer(), AdjustmentTable.of(option_chain.sample_adjustments))
  expect book.chains_under("BOLT").map(chain => chain.root) == ["ACME2", "BOLT", "OLDCO"]
}
```

The demo prints the chains of a stand-in feed, and takes about 2 seconds and 500 MB for 1.5 million contracts.

```sh
stet build demo/feed.stet -o tmp/feed
stet build demo/main.stet -o tmp/chains
tmp/feed --port 7411 --symbols demo/symbols.txt &
sleep 1
tmp/chains --feed 127.0.0.1:7411 --table demo/adjustments.csv
```

## Giving a root a row
`book.set_row` replaces a root's row in that book alone, and moves its chain under the row's underlying, in a few microseconds. `unlisted_chains()` borrows from the book, so a loop over it can't change the book. Loop over a list of the roots instead.

```stet
import desk/option_chain { Adjustment, Book }

fn list_under_bolt(edit book: Book) {
  roots = book.unlisted_chains().map(chain => chain.root)
  for root in roots {
    book.set_row(Adjustment { root, underlying: "BOLT", deliverable: "50 BOLT" }) catch reason {
      Log.line("the row for {root} was refused: {reason}")
    }
  }
}
```

A row fails as `:underlying_is_adjusted` if its underlying is a sibling, or else as `:move_is_blocked` if it moves a root that other rows still name. So if ACME merges into BOLT, give `ACME1,BOLT,60 BOLT` first, and then `ACME,BOLT,40 BOLT`.

## Values and ladders
A root's *worth* is what one contract delivers: its cash, plus its shares at their prices. A *ladder* is the run of strikes around that worth. With ACME at 30.000, a root that delivers `150 ACME` is at the money at 45.000. Prices and answers are `Money`, in whole tenths of a cent, and `strike_text` prints any amount of money, not just a strike.

```stet
import desk/option_chain { Chain, Prices, strike_text }
import time { Date }

fn print_ladder(chain: Chain, expiry: Date) {
  prices: Prices = Map.of_pairs([("ACME", 30_000), ("BOLT", 7125)])
  Console.print("{chain.root} is worth {strike_text(chain.worth(prices))}")

  // The pair that's at the money, and up to two on each side of it.
  for pair in chain.ladder(expiry, prices, 2) { Console.print(strike_text(pair.strike)) }
}
```

Exercising costs 100 times the strike. `book.adjustments.intrinsic_value(symbol, prices)` returns the worth less that cost for a call, and the cost less the worth for a put, but never less than zero.

A root that has no worth fails with the first that applies of `:unlisted`, `:unreadable_deliverable`, `:missing_price(name)` and `:worth_too_large`. `book.unvalued_chains(prices)` lists such roots.

## The formats
A symbol is `ROOT:EXPIRY:SIDE:STRIKE`. The root is a capital letter followed by capital letters and digits, and the side is C or P. The strike is in dollars, with exactly three places and no leading zero, as in `0.125`.

The table's CSV has a header that names the columns `root`, `underlying` and `deliverable`, and then a row on each line.

A deliverable is one or more parts joined by `+`, as in `40 BOLT + 310.00 USD`. A part is an amount of one to twelve digits, one or more spaces, and a name that's spelled as a root, and spaces around it are ignored. `USD` means cash, whose amount may have a point and one to three places, and any other name means shares. Anything else is *unreadable*, which leaves the root without a worth but doesn't get the table refused.

The feed is sent the line `SUBSCRIBE`, and answers with a symbol on each line and then the line `END`.

## Limits
**These can give a wrong answer with no warning.**
- Every strike is taken to be paid on 100, since the table can't say otherwise. Any other contract gets a wrong intrinsic value and ladder.
- An adjusted root that doesn't end in a digit, and has no row, is taken to be standard.
- A table that's cut short may be accepted, as when `40 BOLT + 310.00 USD` is cut after `40 BOLT`. So the desk should replace the file whole.
- A stray comma before other words, as in `40 BOLT, plus cash`, isn't caught if the line still has as many cells as the header.
- A slip in the underlying of a cash-only or unreadable row isn't listed as doubtful, and a right row, such as `K2,KTWO,100 K2`, may be.
- A deliverable can't name shares of a company called USD, since that name means cash. If the row's underlying is USD, such a part is unreadable.
- Only `from_csv` catches ditto marks and stray commas. `csv.decode<Adjustment>` and the like don't compile, but nothing stops you from decoding a record of your own.
- A chain that you copied before `set_row` keeps its old row, so look it up again.

**The table can't hold everything.**
- No underlying's name can end in a digit, so a company such as K2 needs a row that gives it another name, such as KTWO.
- No CSV cell may hold a CR or an LF, even in the header or an unused column, since two `"` typed as ditto marks would hide a row that way.
- The cell straight after a deliverable can't have the form of one, since `40 BOLT, 310.00 USD` would lose its cash. So a column of old deliverables has to go elsewhere.
- A book's row can be replaced, but to take one away, make a new book.
- A worth has to fit in 63 bits. So does an intrinsic value, or it fails with `ValueTooLarge`.

**The feed has bounds.**
- `NetworkFeed` refuses a listing past its `max_lines` of 5 million or its `max_bytes` of 200 MB. Within those, the largest book that we could make took about 4 GB.
- It gives up on a dial or a silence after its `idle_timeout` of 30 seconds, and on a TLS handshake after at most 25. To limit the whole call, wrap it in `tasks.limit_waits`.
- It can't give a client certificate, so a feed that asks for one can't be used.

**Your program has to check outside input.**
- `chains_under` and `chain` take any text, though `acme` doesn't find ACME. Other calls, even `adjustments.terms(word)`, can panic on a misspelled root, a blank deliverable, or a negative price, strike or count. Check first with `Root.of`, `Deliverable.of`, `Money.of` and the like. Under `must not panic`, `stet prove` shows where.
- A reject's text and a deliverable are kept as they came, so print them through `printf.replace_control_chars` or `Log.line`.

## What's proved
These rules are proved for every input, in proved.stet and beside the code. They take the table as it's given, so they don't remove the limits.
- **Panics.** Nothing in the package panics, whatever the feed sends, the table holds or a book is asked to look up, and no loop runs forever unless it's waiting for the feed. This doesn't cover running out of memory.
- **Symbols.** Parsing and formatting undo each other, and a strike is exactly what its text spells.
- **The table.** A root resolves to the underlying that its row names, and never to a sibling. `AdjustmentTable.of` refuses rows only if they disagree or name a sibling.
- **CSV.** An accepted table's rows are exactly its lines below the header that aren't blank. No cell spans lines, and no cell straight after a deliverable has the form of one.
- **Chains.** Every contract that parses is in its own root's chain, at its own expiry and strike, and a book has no others. A chain has its own root's deliverable, and so do both sides of each pair.
- **Lists.** The lists of underlyings, chains, expiries, pairs, doubtful rows, unvalued chains and rejects each have just what they should, in order. A reject's reason names its first fault.
- **Giving a row.** A row is refused just when it would put a root under a sibling, with the first reason that applies, and then nothing changes. Otherwise the root's chain follows it. No contract is added or lost, and no other root changes.
- **Values.** A deliverable is readable just when it has the format above. Worths and intrinsic values are exact, and fail only for the reasons above.
- **Ladders.** A ladder is an unbroken run of its own chain's pairs around the one that's nearest the money, where a tie goes to the lower strike. Each side has as many as you asked for, or all that there are.
- **The feed.** `NetworkFeed` returns a listing only after it has read `END`, with each line that it read before that, in order, and no more than `max_lines`.

## What's only tested
- Cutting the feed's bytes into lines is tested on generated listings, cut-off ones and simulated network faults.
- Tests check that a good listing is accepted, which error a bad one gets, the timeouts, `max_bytes`, and that the connection is closed. TLS is only simulated, with no real certificates.
- Stet's csv library splits a table into lines and cells, which is tested here on generated tables with stray quotes. Tests also check that a good table is accepted, which error a bad one gets, and that a general reader can't make an `Adjustment`.
- The words of messages, and the speed on large input, are only tested.
- Scripts run the demo over a real socket, run the first example here and check the others, and prove a user's program under `must not panic`.
