// No cell may span lines, since it could hide a row.

import option_chain { AdjustmentTable, Root }

test "ditto marks can't hide a row, whether or not their column is used" {
  (lines, column) = each(
    (
      """
        root,underlying,deliverable,note
        ACME2,BOLT,40 BOLT,merger
        ACME3,BOLT,60 BOLT,"
        OLDCO,BOLT,25 BOLT,"
        """,
      4,
    ),
    ("root,underlying,deliverable\nACME2,BOLT,40 BOLT\nACME3,BOLT,\"\nOLDCO,BOLT,\"", 3),
  )

  text = "{lines}{each("", "\n")}".replace("\n", each("\n", "\r\n"))
  expect (AdjustmentTable.from_csv(text) fails e)
    and "{e}" == "column {column}: a cell can't span lines, on line 3"
}

test "ditto marks are refused in the first row too" {
  text = "root,underlying,deliverable\nACME1,ACME,\"\nOLDCO,BOLT,\"\n"
  expect (AdjustmentTable.from_csv(text) fails e)
    and "{e}" == "column 3: a cell can't span lines, on line 2"
}

test "a cell of the header can't span lines" {
  text = "\nroot,underlying,deliverable,\"desk\nnote\"\nACME1,ACME,150 ACME,split\n"
  expect (AdjustmentTable.from_csv(text) fails e)
    and "{e}" == "column 4: a cell can't span lines, on line 2"
}

test "a cell that spans lines is reported before anything else that's wrong with its line" {
  (text, line) = each(
    ("root,underlying,\"deliverable\n\"\n", 1),
    ("root,underlying,deliverable\nACME1,ACME,\" 40 \"\"B\"\",\n310 USD \"", 2),
    ("root,underlying,deliverable\nacme1,ACME,\"\r\"", 2),
    ("root,underlying,deliverable\n,,\"\n\",extra", 2),
  )

  expect (AdjustmentTable.from_csv(text) fails e)
    and "{e}" == "column 3: a cell can't span lines, on line {line}"
}

// The rest types a table by hand, a line at a time, with quotes that may not close on their line.

table Cell | typed: Str             | is_closed: Bool {
  plain    | "25 new BOLT"          | true
  quoted   | `"1,500 BOLT ""new"""` | true
  ditto    | `"`                    | false
  opening  | `"as above`            | false
  closing  | `3.5"`                 | false
}

// The cells that the desk writes freely. The note's column isn't used.
type Line = blank | row(deliverable: Cell, note: Cell)

fn root_on(at: Int) -> Root { Root("ACME{at}") }

test "each line of an accepted table is blank or is a row" (heading: Cell, lines: List<Line>) {
  var typed: List<Text> = ["root,underlying,deliverable,{heading.typed}"]
  for at, line in lines {
    typed.push(match line {
      :blank => ""
      :row(deliverable, note) => "{root_on(at)},BOLT,{deliverable.typed},{note.typed}"
    })
  }

  // Most long tables have a quote that's out of place, so this reads the short ones too.
  ending = each("\n", "\r\n")
  for size in 0..=lines.size {
    adjustments = AdjustmentTable.from_csv(typed[..size + 1].join(ending)) catch _ {
      expect not heading.is_closed or lines[..size].any(line => has_stray_quote(line))
      continue
    }

    for at, line in lines[..size] {
      if line is :row(_, _) { expect adjustments.underlying(root_on(at)) == "BOLT" }
    }
  }
}

fn has_stray_quote(line: Line) -> Bool {
  line is :row(deliverable, note) and not (deliverable.is_closed and note.is_closed)
}
