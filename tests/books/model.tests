// Compares a book, as its users see it, with a plain sorted list of lines.

import option_chain { Adjustment, AdjustmentTable, Book, Chain, Root, TableError }

// There are few of each part, so that contracts often share a root, an expiry or a strike.
table Name | root: Str | ends_in_digit: Bool {
  acme     | "ACME"    | false
  acme1    | "ACME1"   | true
  acme2    | "ACME2"   | true
  acme11   | "ACME11"  | true
  bolt     | "BOLT"    | false
  oldco    | "OLDCO"   | false
}

// These two are in rising order.
table Expiry | written: Str {
  december   | "2026-12-18"
  january    | "2027-01-15"
  distant    | "9999-12-31"
}

table Strike | written: Str | tenths: Int {
  low        | "9.999"      | 9999
  mid        | "10.000"     | 10_000
  high       | "100.000"    | 100_000
}

data Contract { name: Name, expiry: Expiry, strike: Strike, is_put: Bool }
type Line = good(Contract) | damaged(Contract)
data Row { name: Name, is_under_acme: Bool, shares: u8 }

fn text_of(contract: Contract) -> Text {
  side = if contract.is_put { "P" } else { "C" }
  "{contract.name.root}:{contract.expiry.written}:{side}:{contract.strike.written}"
}

// Keeps the first row for each root, and leaves ACME and BOLT as the underlyings. So those two are
// only ever adjusted in place.
fn valid_rows(rows: [Row]) -> List<Adjustment> {
  var valid = List<Adjustment>()
  for row in rows {
    underlying: Root = if row.is_under_acme { "ACME" } else { "BOLT" }
    if row.name is :acme | :bolt and underlying != row.name.root { continue }
    if valid.any(kept => kept.root == row.name.root) { continue }
    valid.push(Adjustment {
      root: Root(row.name.root),
      underlying,
      deliverable: "{row.shares} shares",
    })
  }

  valid
}

// Returns the underlying and the deliverable. An unknown one is ~, which sorts last.
fn model_terms(rows: [Adjustment], name: Name) -> (Text, Text) {
  if rows.first_where(row => row.root == name.root) is some(row) {
    return (row.underlying, row.deliverable)
  }

  if name.ends_in_digit { ("~", "~") } else { (name.root, "standard") }
}

fn model_lines(rows: [Adjustment], contracts: [Contract]) -> List<Text> {
  var ordered = contracts.sorted_by(
    contract => (
      model_terms(rows, contract.name).0,
      contract.name.root,
      Int(contract.expiry),
      Int(contract.strike),
      contract.is_put,
    )
  )

  ordered.dedup()
  ordered.map(contract => {
    (underlying, deliverable) = model_terms(rows, contract.name)
    place = "{contract.name.root} {contract.expiry.written} {contract.strike.tenths}"
    "{underlying} {deliverable} {place} {if contract.is_put { "put" } else { "call" }} {text_of(contract)}"
  })
}

fn chain_lines(underlying: Str, chain: Chain) -> List<Text> {
  deliverable: Text = match chain.terms {
    :standard => "standard"
    :adjusted(row) => row.deliverable
    :unlisted => "~"
  }

  var lines = List<Text>()
  for expiry in chain.expiries() {
    expect not chain.pairs(expiry).is_empty()
    for pair in chain.pairs(expiry) {
      place = "{underlying} {deliverable} {chain.root} {expiry} {pair.strike}"
      if pair.call is some(call) { lines.push("{place} call {call}") }
      if pair.put is some(put) { lines.push("{place} put {put}") }
    }
  }

  expect not lines.is_empty()
  lines
}

fn book_lines(book: Book) -> List<Text> {
  var lines = List<Text>()
  for underlying in book.underlyings() {
    expect not book.chains_under(underlying).is_empty()
    for chain in book.chains_under(underlying) { lines += chain_lines(underlying, chain) }
  }

  for chain in book.unlisted_chains() { lines += chain_lines("~", chain) }
  lines
}

test "a book agrees with a plain list" (drawn_rows: List<Row>, lines: List<Line>) {
  rows = valid_rows(drawn_rows)
  var texts = List<Text>(), contracts = List<Contract>(), damaged = List<Text>()
  for line in lines {
    match line {
      :good(contract) => {
        texts.push(text_of(contract))
        contracts.push(contract)
      }
      :damaged(contract) => {
        texts.push("{text_of(contract)}0")
        damaged.push("{text_of(contract)}0")
      }
    }
  }

  book = Book.of(AdjustmentTable.of(rows), texts)
  expect book_lines(book) == model_lines(rows, contracts)
  expect book.rejects.map(reject => reject.text) == damaged
  expect book.rejects.all(reject => reject.reason == :bad_strike)
}

// A step may give any root any underlying, so that many rows have to be refused.
type Step = add(Contract) | give(name: Name, underlying: Name, shares: u8)

fn resolves_to_no_sibling(rows: [Adjustment]) -> Bool {
  Name.all.all(name => {
    is_underlying = rows.any(row => row.underlying == name.root)
    not is_underlying or model_terms(rows, name).0 == name.root and not name.ends_in_digit
  })
}

// The rows are those that the table would have had.
fn model_refusal(rows: [Adjustment], given: Adjustment) -> TableError {
  name = Name.all.first_where(known => known.root == given.underlying) else panic("it's a Name")
  if name.ends_in_digit or model_terms(rows, name).0 != name.root {
    return :underlying_is_adjusted(given.root, given.underlying)
  }

  in_the_way = rows.filter(row => row.underlying == given.root).map(row => row.root).sorted()
  :move_is_blocked(given.root, given.underlying, in_the_way[0])
}

test "a book that's given rows agrees with a plain list" (
  drawn_rows: List<Row>,
  first_contracts: List<Contract>,
  steps: List<Step>,
) {
  var rows = valid_rows(drawn_rows), contracts = first_contracts
  var book = Book.of(AdjustmentTable.of(rows), contracts.map(text_of) + ["junk"])
  for step in steps {
    match step {
      :add(contract) => {
        book.add(text_of(contract))
        contracts.push(contract)
      }
      :give(name, underlying, shares) => {
        row = Adjustment {
          root: Root(name.root),
          underlying: Root(underlying.root),
          deliverable: "{shares} shares",
        }

        wanted = rows.filter(other => other.root != row.root) + [row]
        if resolves_to_no_sibling(wanted) {
          book.set_row(row)
          rows = wanted
        } else {
          expect (book.set_row(row) fails e) and e == model_refusal(wanted, row)
          expect AdjustmentTable.of(wanted) fails :underlying_is_adjusted(_, _)
        }
      }
    }

    expect book_lines(book) == model_lines(rows, contracts)
    expect book.adjustments == AdjustmentTable.of(rows)
    expect book.rejects.map(reject => reject.text) == ["junk"]
  }
}
