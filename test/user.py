#!/usr/bin/env python3
# Adds the package to a new program, as a user would, and proves that the program can't panic.
import subprocess
import tempfile
from pathlib import Path

PROGRAM = """\
must not panic

import desk/option_chain {
  Adjustment, AdjustmentTable, Book, Deliverable, Prices, Root, strike_text,
}

fn print_ladders(book: Book, prices: Prices) {
  for chain in book.chains_under("ACME") {
    for expiry in chain.expiries() {
      ladder = chain.ladder(expiry, prices, 2) catch _ { break }
      for pair in ladder {
        call = pair.call else continue
        value = book.adjustments.intrinsic_value(call, prices) catch _ { continue }
        Console.print("{call} {strike_text(value)}")
      }
    }
  }

  for chain in book.unvalued_chains(prices) { Console.print("{chain.root}: {chain.reason}") }
}

fn look_up(book: Book, word: Str) {
  for chain in book.chains_under(word) { Console.print(chain.root) }
  if book.chain(word) is some(chain) { Console.print(chain.root) }
}

fn give_row(edit book: Book, root: Str, underlying: Str, deliverable: Str) {
  row = Adjustment {
    root: Root.of(root) else return,
    underlying: Root.of(underlying) else return,
    deliverable: Deliverable.of(deliverable) else return,
  }

  book.set_row(row) catch reason { Console.print("{reason}") }
}

fn main() {
  adjustments = AdjustmentTable.from_csv("root,underlying,deliverable\\nACME1,ACME,150 ACME\\n")
  var book = Book.of(adjustments, ["ACME1:2027-01-15:C:42.500", "junk"])
  give_row(edit book, "ACME1", "ACME", "120 ACME")
  Console.print("{book.underlyings()} {book.rejects.size}")
  look_up(book, "acme")
  print_ladders(book, Map.of_pairs([("ACME", 30_000)]))
}
"""


def stet(folder, *args):
    done = subprocess.run(
        ["stet", *args], cwd=folder, stdout=subprocess.PIPE, stderr=subprocess.STDOUT, text=True
    )
    assert done.returncode == 0, done.stdout
    return done.stdout


with tempfile.TemporaryDirectory() as name:
    stet(name, "new", "program", "tool", "empty")
    program = Path(name) / "program"
    report = stet(program, "add", Path.cwd(), "desk/option_chain")
    assert "panic" not in report and "unproved" not in report, report

    (program / "src/main.stet").write_text(PROGRAM)
    stet(program, "prove")
