#!/usr/bin/env python3
# A general CSV reader lets two ditto marks hide a row, so a program mustn't be able to ask one for
# the package's rows.
import subprocess
from pathlib import Path

PROGRAM = """\
import csv
import option_chain { Adjustment, AdjustmentTable }

const text = "root,underlying,deliverable\\nACME1,ACME,\\"\\nOLDCO,BOLT,\\"\\n"

fn main() {
  Console.print("OLDCO is {AdjustmentTable.of(csv.decode<Adjustment>(text, ',')).terms("OLDCO")}")
}
"""

program = Path("tmp/csv_route.stet")
program.parent.mkdir(exist_ok=True)
program.write_text(PROGRAM)
try:
    done = subprocess.run(
        ["stet", "run", program], stdout=subprocess.PIPE, stderr=subprocess.STDOUT, text=True
    )
finally:
    program.unlink()

assert done.returncode != 0 and "`Adjustment` hasn't opted in to CSV" in done.stdout, done.stdout
