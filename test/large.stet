// Values the longest listing that the feed allows by default, and a very long deliverable, reads a
// very long table, and gives rows to a whole market's book.

import option_chain { Adjustment, AdjustmentTable, Book, Prices, Root, Symbol, strike_text }
import time { Date }

const max_lines = 5_000_000
const whole_market = 1_500_000
const january = Date { year: 2027, month: 1, day: 15 }

fn ensure(holds: Bool) {
  if not holds { panic("a wrong answer") }
}

fn check_many_strikes() {
  var book = Book.new(AdjustmentTable.of([]))
  for at in 0..max_lines {
    book.add("ACME:{january}:C:{strike_text(at * 7919 % max_lines)}")
  }

  chain = book.chain("ACME") else panic("ACME has contracts")
  prices: Prices = Map.of_pairs([("ACME", 30_000)])
  ensure(chain.ladder(january, prices, 1).map(pair => pair.strike) == [29_999, 30_000, 30_001])

  pairs = chain.ladder(january, prices, Int.max_value())
  ensure(pairs.size == max_lines)
  for call in pairs.filter_map(pair => pair.call) {
    ensure(book.adjustments.intrinsic_value(call, prices) == 100 * max(30_000 - call.strike, 0))
  }
}

// This uses a tenth of the limit, since a book with a new root on every line takes about 4 GB.
fn check_many_chains() {
  var book = Book.new(AdjustmentTable.of([]))
  for at in 0..max_lines / 10 { book.add("R{at}X:{january}:C:1.000") }

  unvalued = book.unvalued_chains(Map.of_pairs([("R7X", 1)]))
  ensure(unvalued.size == max_lines / 10 - 1)
  ensure(unvalued.all(chain => chain.reason == :missing_price(chain.root)))
}

fn check_many_parts() {
  deliverable = "{"999999999999 ACME + 0.001 USD + ".repeat(1_000_000)}1 BOLT"
  adjustments = AdjustmentTable.of([Adjustment { root: "ACME1", underlying: "ACME", deliverable }])
  ensure(adjustments.worth("ACME1", Map.of_pairs([("ACME", 1), ("BOLT", 7)])) == 10.pow(18) + 7)

  _ = adjustments.worth("ACME1", Map.of_pairs([("ACME", Int.max_value())])) catch reason {
    ensure(reason == :missing_price("BOLT"))
    return
  }

  panic("BOLT has no price")
}

// Every row names ACME, and every other one delivers another company's shares.
fn check_many_rows() {
  lines = List.filled_by(1_000_000, at => {
    "R{999_999 - at},ACME,150 {if at % 2 == 0 { "ACME" } else { "ACEM" }},was 100 ACME"
  })

  text = "root,underlying,deliverable,note\n{lines.join("\n")}"
  var book = Book.of(AdjustmentTable.from_csv(text), ["R0:{january}:C:1.000"])
  doubtful = book.doubtful_rows().map(row => row.root)
  ensure(doubtful.size == 500_000 and doubtful.is_sorted())

  word = "{"R".repeat(10_000_000)}."
  ensure(book.chains_under(word).is_empty() and book.chain(word) is none)

  stray = "{text}\nACME1,ACME,1 ACME,{"1 BOLT + ".repeat(1_000_000)}1 USD"
  ensure(refusal_of(() => { _ = AdjustmentTable.from_csv(stray) }).ends_with("on line 1000002"))
  ensure(refusal_of(() => book.set_row(split_row("ACME", "BOLT"))).contains("while R0's row"))
}

fn refusal_of<E: Shown>(action: fn() fails E) -> Text {
  action() catch reason { return "{reason}" }
  panic("it wasn't refused")
}

// Moving a chain away and back 100 times has to take less time than making the book did.
fn check_giving_rows(companies: Size) {
  rows = List.filled_by(companies, at => split_row("R{at}X1", "R{at}X"))
  adjustments = AdjustmentTable.of(rows)
  texts = List.filled_by(whole_market, at => "R{at % companies}X:{january}:C:{strike_text(at)}")

  started = Clock.monotonic()
  var book = Book.of(adjustments, texts)
  made = Clock.monotonic()

  // Moving a company is the slowest case, since it searches the table for rows that still name it.
  book.set_row(split_row("R0X1", "BOLT"))
  for _ in 0..100 {
    book.set_row(split_row("R0X", "BOLT"))
    book.set_row(split_row("R0X", "ZED"))
    book.set_row(split_row("R0X", "R0X"))
  }

  ensure(Clock.monotonic() - made < made - started)
  ensure(book.underlyings().size == companies)
  ensure(
    book.chains_under("R0X").map(chain => chain.pairs(january).size) == [whole_market / companies]
  )
}

fn split_row(root: Str, underlying: Str) -> Adjustment {
  Adjustment { root: Root(root), underlying: Root(underlying), deliverable: "150 {underlying}" }
}

fn main() {
  check_many_strikes()
  check_many_chains()
  check_many_parts()
  check_many_rows()
  check_giving_rows(5000)
  check_giving_rows(1)  // One chain has every contract.
}
