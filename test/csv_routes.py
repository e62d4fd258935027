#!/usr/bin/env python3
# A general CSV reader lets two ditto marks hide a row, so a program mustn't be able to ask one for
# the package's rows.
import subprocess
from pathlib import Path

PROGRAM = """\
import csv
import option_chain { Adjustment, AdjustmentTable }

const text = "root,underlying,deliverable\\nACME1,ACME,\\"\\nOLDCO,BOLT,\\"\\n"

fn read_rows() -> List<Adjustment> {
  ROUTE
}

fn main() { Console.print("OLDCO is {AdjustmentTable.of(read_rows()).terms("OLDCO")}") }
"""

# Each of the csv library's ways to make a record.
ROUTES = [
    "csv.decode<Adjustment>(text, ',')",
    "csv.decode_with<Adjustment>(text, csv.Options {})",
    """var reader = csv.named_reader(text, ','), rows = List<Adjustment>()
  while reader.next() { rows.push(reader.decode<Adjustment>()) }
  rows""",
    """var reader = csv.named_line_reader(','), rows = List<Adjustment>()
  for line in text.lines() {
    if reader.add_line("{line}\\n") is :row { rows.push(reader.decode<Adjustment>()) }
  }

  rows""",
]


def run(route):
    program = Path("tmp/csv_route.stet")
    program.parent.mkdir(exist_ok=True)
    program.write_text(PROGRAM.replace("ROUTE", route))
    try:
        return subprocess.run(
            ["stet", "run", program], stdout=subprocess.PIPE, stderr=subprocess.STDOUT, text=True
        ).stdout
    finally:
        program.unlink()


printed = [run(route) for route in ROUTES]
assert all("error: refused: `Adjustment` hasn't opted in to CSV" in text for text in printed), printed
