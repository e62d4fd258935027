#!/usr/bin/env python3
# Adds the package to a new program, as a user would, and proves that the program can't panic.
import subprocess
import tempfile
from pathlib import Path

PROGRAM = """\
must not panic

import desk/option_chain { AdjustmentTable, Book }

fn main() {
  adjustments = AdjustmentTable.from_csv("root,underlying,deliverable\\nACME1,ACME,150 ACME\\n")
  book = Book.of(adjustments, ["ACME1:2027-01-15:C:42.500", "junk"])
  Console.print("{book.underlyings()} {book.rejects.size}")
}
"""


def stet(folder, *args):
    done = subprocess.run(
        ["stet", *args], cwd=folder, stdout=subprocess.PIPE, stderr=subprocess.STDOUT, text=True
    )
    assert done.returncode == 0, done.stdout
    return done.stdout


with tempfile.TemporaryDirectory() as name:
    stet(name, "new", "program", "tool", "empty")
    program = Path(name) / "program"
    report = stet(program, "add", Path.cwd(), "desk/option_chain")
    assert "panic" not in report and "unproved" not in report, report

    (program / "src/main.stet").write_text(PROGRAM)
    stet(program, "prove")
