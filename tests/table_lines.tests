// Types a table by hand, a line at a time, with quotes that may not be closed on their line.

import option_chain { AdjustmentTable, Root }

table Cell | typed: Str             | is_closed: Bool {
  plain    | "25 new BOLT"          | true
  quoted   | `"1,500 BOLT ""new"""` | true
  ditto    | `"`                    | false
  opening  | `"as above`            | false
  closing  | `3.5"`                 | false
}

// The cells that the desk writes freely. The note's column isn't used.
type Line = blank | row(deliverable: Cell, note: Cell)

fn root_on(at: Int) -> Root { Root("ACME{at}") }

test "each line of an accepted table is blank or is a row" (heading: Cell, lines: List<Line>) {
  var typed: List<Text> = ["root,underlying,deliverable,{heading.typed}"]
  for at, line in lines {
    typed.push(match line {
      :blank => ""
      :row(deliverable, note) => "{root_on(at)},BOLT,{deliverable.typed},{note.typed}"
    })
  }

  // Most long tables have a quote that's out of place, so this reads the short ones too.
  ending = each("\n", "\r\n")
  for size in 0..=lines.size {
    adjustments = AdjustmentTable.from_csv(typed[..size + 1].join(ending)) catch _ {
      expect not heading.is_closed or lines[..size].any(line => has_stray_quote(line))
      continue
    }

    for at, line in lines[..size] {
      if line is :row(_, _) { expect adjustments.underlying(root_on(at)) == "BOLT" }
    }
  }
}

fn has_stray_quote(line: Line) -> Bool {
  line is :row(deliverable, note) and not (deliverable.is_closed and note.is_closed)
}
