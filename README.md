# option_chain
A Stet package that dials the desk's quote feed, parses its option symbols, and groups them into chains: by underlying, then by expiry, then by strike, with the call and the put paired. An adjusted root gets its own chain, under the underlying that the desk's table names. Given share prices, it values each root's deliverable, and finds the strikes near the money.

## Using it
Add it with `stet add PATH/TO/THIS/FOLDER desk/option_chain`. In package.stet, put `may use network, tasks` below its entry, and `may connect to quotes.example:7411` in your program's limits.

```stet
import desk/option_chain { AdjustmentTable, Book, NetworkFeed, QuoteFeed, symbols_in }
import grants

fn load_book(feed: grants.Peer, take adjustments: AdjustmentTable) -> Book {
  Book.of(adjustments, symbols_in(QuoteFeed.subscribe(feed)))
}

fn main() {
  adjustments = AdjustmentTable.from_csv("root,underlying,deliverable\nACME1,ACME,150 ACME\n")
  feed = grants.peer("quotes.example", 7411)  // This uses TLS, and peer_plaintext doesn't.
  book = with QuoteFeed = NetworkFeed {} { load_book(feed, adjustments) }

  for chain in book.chains_under("ACME") {
    for expiry in chain.expiries() {
      for pair in chain.pairs(expiry) {
        if pair.call is some(call) and pair.put is some(put) { Console.print("{call} {put}") }
      }
    }
  }

  for chain in book.unlisted_chains() { Log.line("the table lacks {chain.root}") }
  for row in book.doubtful_rows() { Log.line("{row.root} delivers no shares of {row.underlying}") }
  for reject in book.rejects { Log.line("rejected {reject.text}: {reject.reason}") }
}
```

| Call | What it does |
|-|-|
| `Symbol.parse(text)`, `symbol.text()` | Parse and format a symbol, which has a `root`, an `expiry`, a `side` and a `strike` in tenths of a cent |
| `AdjustmentTable.from_csv(text)`, `.of(rows)` | Make the table. They fail if a root's rows disagree, or if an underlying ends in a digit or has a row that names another company |
| `adjustments.underlying(root)`, `.terms(root)` | Look a root up. Its terms are `:standard`, `:adjusted(row)` or `:unlisted` |
| `symbols_in(QuoteFeed.subscribe(feed))` | Returns the feed's whole listing, or fails with a `FeedError` |
| `Book.of(adjustments, texts)`, `book.add(text)` | File symbols in their chains. Those that don't parse go in `book.rejects` |
| `book.set_row(row)` | Give one root a new row, without making the book again |
| `book.underlyings()`, `.chains_under(underlying)`, `.unlisted_chains()` | List what the book has, by name |
| `book.doubtful_rows()` | List the rows whose underlying may be a slip, by root |
| `book.chain(root)`, `.has(symbol)` | Look up one chain, or one contract |
| `chain.expiries()`, `.pairs(expiry)`, `.pair(expiry, strike)` | Read a chain, earliest expiry and lowest strike first |

`chains_under` and `chain` take any text, and find nothing if it isn't spelled as a root. Nothing is trimmed or put in capitals, so `acme` doesn't find ACME.

A root that doesn't end in a digit can be adjusted *in place*, by a row that names it as its own underlying, such as `ACME,ACME,5400.00 USD`. Its chain is then adjusted, under its own name, so read a chain's `terms` and not its name to tell whether it's standard. Other rows may name that root as their underlying, and each keeps its own chain and deliverable.

A root that ends in a digit but isn't in the table is *unlisted*. It gets a chain, but under no underlying, so check `unlisted_chains()` as well as `rejects`.

A row is *doubtful* if its deliverable is readable and names shares, but never its underlying's, as in `ACME1,ACEM,150 ACME`. Names are compared as they're written. Such a row is still accepted, filed and valued as it's written, so check `doubtful_rows()` too. The list needs no prices, includes rows that have no contracts, and follows the rows that the book is given. A right row, such as `K2,KTWO,100 K2`, may be listed, and a slip in a cash-only or unreadable row isn't.

A reject's text and a deliverable are kept as they came, so pass them through `printf.replace_control_chars` before you print them, as the demo does. `Log.line` escapes them itself.

## Giving a book one row
When a root comes up unlisted, or its row has a slip in it, a running program can give the book the right row.

```stet
import desk/option_chain { Adjustment, Book }

fn list_acme3(edit book: Book) {
  row = Adjustment { root: "ACME3", underlying: "ACME", deliverable: "200 ACME" }
  book.set_row(row) catch reason {
    Log.line("the row for {row.root} was refused: {reason}")
    return
  }

  for chain in book.chains_under("ACME") { Console.print(chain.root) }  // ACME, ACME1, ACME3
}
```

The row takes the place of any that the root had, in this book's table alone. The root's chain keeps its contracts and moves under the row's underlying, and its values and ladders follow the new deliverable. A root that has no contracts gets no chain until one is added. Look a chain up again afterward, since a copy that you made earlier keeps the old row. In a book of 1.5 million contracts and 5,000 rows, which takes about a second to make, a row takes a few microseconds.

A row that would put a root under a sibling fails with a `TableError`, and changes nothing. It's the first of these that applies:
- `:underlying_is_adjusted(root, underlying)`, if the row's underlying ends in a digit or has been moved to another company.
- `:move_is_blocked(root, underlying, blocker)`, if the row moves a root while other rows still name it as their underlying. The blocker is the first of those by root. So if ACME merges into BOLT, give `ACME1,BOLT,60 BOLT` first, and then `ACME,BOLT,40 BOLT`.

Check words from outside with `Root.of(text)` and `Deliverable.of(text)`, which return none for a misspelled root or a blank deliverable.

## Values and ladders
For an adjusted root the share price misleads. With ACME at 30.000, a root that delivers `150 ACME` is at the money at 45.000, so a ladder is built around the root's *worth*, which is what one contract delivers: its cash, plus its shares at their prices. Prices and answers are `Money`, in whole tenths of a cent.

```stet
import desk/option_chain { Book, Prices, strike_text }
import time { Date }

fn print_ladders(book: Book, expiry: Date) {
  prices: Prices = Map.of_pairs([("ACME", 30_000), ("BOLT", 7125)])
  for chain in book.chains_under("ACME") {
    // The pair that's at the money, and up to two on each side of it.
    ladder = chain.ladder(expiry, prices, 2) catch reason {
      Console.print("{chain.root} can't be valued: {reason}")
      continue
    }

    for pair in ladder {
      Console.print("{chain.root} {strike_text(pair.strike)}")
      if pair.call is some(call) {
        value = book.adjustments.intrinsic_value(call, prices)
        Console.print("  the call's intrinsic value is {strike_text(value)}")
      }
    }
  }
}
```

| Call | What it does |
|-|-|
| `adjustments.worth(root, prices)`, `chain.worth(prices)` | Return a root's worth. A standard root delivers 100 shares of its own name. A name's price is looked up as it's written, and never through the table |
| `adjustments.intrinsic_value(symbol, prices)` | For a call, returns the worth less the cost of exercising, which is 100 times the strike. For a put, that cost less the worth. Neither is below zero |
| `chain.ladder(expiry, prices, count)` | Lists the pair whose cost is nearest to the worth, with up to `count` pairs on each side, lowest strike first. A tie goes to the lower strike. It's empty if the chain lacks the expiry |
| `book.unvalued_chains(prices)` | Lists the `root` and the `reason` of each chain that has no worth, by root |

If a root has no worth, the first three fail with a `WorthError`, which you can match or print. It's the first that applies of `:unlisted`, `:unreadable_deliverable`, `:missing_price(name)` and `:worth_too_large`, for one that doesn't fit in 63 bits. An intrinsic value that doesn't itself fit fails with `ValueTooLarge`.

A price and a count are zero or more, so check a number from outside with `Money.of(n)` or `PairCount.of(n)`, which return none for a negative one.

**A contract whose strike isn't paid on 100 is valued as if it were.** The table can't say otherwise, so such a contract's intrinsic value and its ladder are wrong, with no warning.

## The formats
A symbol is `ROOT:EXPIRY:SIDE:STRIKE`, as in `ACME1:2027-01-15:C:42.500`. The root is a capital letter followed by capital letters and digits, and the side is C or P. The strike is in dollars, with exactly three places and no leading zero, as in `0.125`.

The table's CSV has a header that names the columns `root`, `underlying` and `deliverable`, and then a row on each line. A cell in quotes may have commas and doubled quotes, but no cell may span lines, since two `"` typed as ditto marks would hide a row that way. If any cell holds a CR or an LF, even in the header or in a column that isn't used, the whole table is refused, with the line where that cell begins. A row that you give to `AdjustmentTable.of` may have a deliverable of several lines. Read CSV by `from_csv`, since a general reader makes none of these checks. `csv.decode<Adjustment>` and the like don't compile, though nothing stops you from decoding a record of your own.

A comma that's typed in a deliverable, as in `ACME2,BOLT,40 BOLT, 310.00 USD`, would push part of it into the next column. So the whole table is refused, with the line, if the cell straight after a deliverable, quoted or not, has the form of a readable deliverable. For this, a `USD` part is always cash. Join the parts with `+`, or move that column.

A deliverable is one or more parts joined by `+`, as in `40 BOLT + 310.00 USD`. A part is an amount, one or more spaces, and a name that's spelled as a root, and spaces around it are ignored. An amount is one to twelve digits. The name `USD` means dollars of cash, whose amount may go on with a point and one to three places, and any other name means shares. Anything else is unreadable, and so is a `USD` part in a row whose underlying is named USD. A table is never refused because a deliverable is unreadable, but its root has no worth.

The feed is sent the line `SUBSCRIBE`, and answers with a symbol on each line and then the line `END`. `NetworkFeed` gives up after 30 seconds of silence, or another `idle_timeout` that you give it. Connecting gets the same time, except that Stet allows a TLS handshake at most 25 seconds. To limit the whole call, wrap it in `tasks.limit_waits`. No client certificate can be given to the feed, so one that asks for it can't be used.

So that a runaway feed can't use up your memory, `NetworkFeed` refuses a listing of more than 5 million lines or 200 MB. To change those, set its `max_lines` and `max_bytes`. Within them, the largest book that we could make took about 4 GB, with a new, long root on every line.

## The table's limits
- No underlying's name can end in a digit. A company whose root does, such as K2, needs a row that gives it another name, such as `K2,KTWO,100 K2`.
- An adjusted root that doesn't end in a digit, and has no row, is taken to be standard, with no warning.
- A column of old deliverables can't come straight after the deliverable.
- A stray comma before other words, as in `40 BOLT, plus cash`, isn't caught, if the line still has as many cells as the header.
- A table that's cut short may be accepted, and can give a wrong worth, as when `40 BOLT + 310.00 USD` is cut after `40 BOLT`. So the desk should replace the file whole.
- A deliverable can't name shares of a company called USD, since that name means cash.

## Testing your program
`with option_chain` gives a test a fake feed, which lists standard, adjusted, unlisted and bad symbols. To choose your own, write `with QuoteFeed = option_chain.FakeFeed { symbols: […] }`, or set its `failure`.

```stet
import desk/option_chain

test "a merged root is under its new company" with option_chain {
  book = load_book(grants.fake_peer(), AdjustmentTable.of(option_chain.sample_adjustments))
  expect book.chains_under("BOLT").map(chain => chain.root) == ["ACME2", "BOLT", "OLDCO"]
}
```

## The demo
demo/main.stet prints a feed's chains, and demo/feed.stet stands in for the feed.

```sh
stet build demo/feed.stet -o tmp/feed
stet build demo/main.stet -o tmp/chains
tmp/feed --port 7411 --symbols demo/symbols.txt &
sleep 1
tmp/chains --feed 127.0.0.1:7411 --table demo/adjustments.csv
```

It reads and prints 1.5 million contracts in about 2 seconds, with a peak of 500 MB.

## What's proved
proved.stet states the main rules. `stet prove` refuses a claim that's only tested, there or in the package. The proofs take the table as it's given, so they don't remove [its limits](#the-tables-limits).

**Panics**
- Nothing in the package panics, whatever the feed sends or the table holds, and no loop runs forever, unless it's waiting for the feed. This doesn't cover running out of memory.
- `chains_under` and `chain` never panic, whatever text you give them. They find nothing for one that isn't spelled as a root.
- Your other calls can still panic, if you pass a misspelled root such as `acme`, a blank deliverable, or a negative price, strike or count. That goes for the table's lookups, such as `adjustments.terms(word)`. Check outside input first, with `Root.of` and the like. If your program says `must not panic`, `stet prove` shows the calls that need a check.

**Symbols**
- Formatting a parsed symbol gives back the original text, and every symbol's text parses back to that symbol.
- A symbol's strike is exactly the tenths of a cent that its text spells, and its root is a capital followed by capitals and digits.

**The table**
- A root in the table resolves to the underlying that its row names, and an underlying always resolves to itself.
- No root resolves to a *sibling*, meaning a root that ends in a digit, or whose row names another company.
- `AdjustmentTable.of` refuses rows only if they disagree, or name a sibling as an underlying.
- If a CSV table is accepted, its rows are exactly the lines below the header that aren't blank. Each has as many cells as the header, no cell in any line holds a CR or an LF, and no cell straight after a deliverable has the form of one. The proof relies on Stet's csv library to split the text into lines and cells, and that step is only tested here.

**Chains**
- Every contract that parses is in its own root's chain, at its own expiry and strike, and nowhere else. A book has no contract that it wasn't given.
- A chain is adjusted just when its own root has a row. It has that row's deliverable, never its underlying's.
- A paired call and put both have their chain's root, and so the same deliverable.
- `chains_under`, `unlisted_chains`, `underlyings`, `expiries` and `pairs` each list just what they should, in order, with nothing repeated. Everything that they list has a contract.
- `doubtful_rows` lists every doubtful row of the book's table, once each, in order of root, and no other. So if a chain's deliverable is readable and names shares, the chain is under one of those names, or its row is listed.
- `rejects` has exactly the texts that didn't parse, in order. Each reason says that a part is missing, or else names the first part that's wrong.

**Giving a row**
- `set_row` refuses a row just when it would put a root under a sibling. A refused row changes nothing, and nor does one that the root already has.
- A refusal's reason is true of the book's table, and is the first that applies. If rows are in the way, it names the first by root.
- Once a row is taken, the table has it. The root's chain, if it has one, has the row's deliverable, and is listed only under the row's underlying. Values and ladders follow the new row, except in a copy that you made earlier.
- Giving a row never adds or loses a contract, a chain or a reject, and changes no other root's underlying, deliverable or chain.

**Values and ladders**
- A deliverable is readable just when it has the format above. Each part is read as exactly the cash or the shares that it spells.
- A worth is the exact total of the root's own deliverable, with each name at its own price. A chain has its root's worth.
- A root lacks a worth only for one of the four reasons above, and gets the first that applies. If prices are missing, it gives the first name that lacks one.
- An intrinsic value is exactly as defined above. It fails only if its root has no worth, with that reason, or if the value itself doesn't fit. A call and a put at one strike never both have a value above zero.
- A ladder is an unbroken run of its own chain's pairs at that expiry. It's built around the pair that's nearest the money, and a tie goes to the lower strike. Each side has `count` pairs, or all that there are. It fails just when its root has no worth, with that reason.
- `unvalued_chains` lists just the chains that have no worth, once each, in order of root, with their reasons.

**The feed**
- `NetworkFeed` returns a listing only once it has read a line that's exactly `END`. The listing has each line that it read before that, in order, and never has more than `max_lines`. A line is unchanged, except for bytes that aren't UTF-8. Cutting the feed's bytes into lines is only tested.

## What's only tested
- Cutting the feed's bytes into lines: that none is lost, and that an unfinished one is never used. Generated listings are sent in pieces of many sizes. A listing that's cut off at any byte, or meets a simulated network fault, is whole or refused.
- That a good listing is accepted, which `FeedError` a bad one gets, the idle timeout, `max_bytes`, and that the connection is closed.
- That each line of an accepted table's text is blank or is a row, on generated tables with stray quotes.
- That the csv library's readers can't be asked for an `Adjustment`.
- That a good CSV table is accepted, in generated layouts, and which error and message a bad table gets.
- The words of each reason for having no worth or value, and valuing a chain of 5 million strikes and a deliverable of 2 million parts.
- The words of `set_row`'s refusals, and that a row takes far less time than making a whole market's book.
- The demo, over a real socket in plain text, on a whole market and on feeds that flood it. TLS is tested on a simulated network, with no real certificates.
- That `stet add` reports no panic and no unproved guard, and that a program that builds a book, gives it a row, looks up an unchecked word and values the book can say `must not panic`.
