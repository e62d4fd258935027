// Lays known rows out as CSV in any way that the desk may, and reads them back.

import csv
import option_chain { Adjustment, AdjustmentTable, Root }

table Heading | written: Str {
  root        | "root"
  underlying  | "underlying"
  deliverable | "deliverable"
  note        | "note"
  capitalized | "Root"
  unnamed     | ""
}

const needed: List<Heading> = [:root, :underlying, :deliverable]

data Layout {
  headings: List<Heading>,
  gaps: List<Gap>,
  has_mark: Bool,  // a byte-order mark
  has_cr: Bool,
  ends_last_line: Bool,
}

// A line that has only commas, or nothing. It may go before the header.
data Gap { place: u8, commas: Commas }
type Commas = Int where 0 <= it <= 8

data Entry { is_under_acme: Bool, words: Text, note: Text }

// Has each needed column once, in the order that was drawn, and any others.
fn columns_of(layout: Layout) -> List<Heading> {
  var columns = List<Heading>()
  for heading in layout.headings + needed {
    if not needed.has(heading) or not columns.has(heading) { columns.push(heading) }
  }

  columns
}

fn row_of(at: Int, entry: Entry) -> Adjustment {
  underlying: Root = if entry.is_under_acme { "ACME" } else { "BOLT" }
  Adjustment { root: Root("ACME{at}"), underlying, deliverable: "150{entry.words}" }
}

fn cell_of(column: Heading, row: Adjustment, note: Str) -> Text {
  match column {
    :root => row.root
    :underlying => row.underlying
    :deliverable => row.deliverable
    else => note
  }
}

fn line_of(cells: [Text]) -> Text {
  var writer = csv.Writer.for_programs(',', line_ending: :lf)
  writer.write_row(cells)
  writer.take_text().trim_suffix("\n")
}

fn csv_of(entries: [Entry], layout: Layout) -> Text {
  columns = columns_of(layout)
  var lines: List<Text> = [line_of(columns.map(column => "{column.written}"))]
  for at, entry in entries {
    lines.push(line_of(columns.map(column => cell_of(column, row_of(at, entry), entry.note))))
  }

  for gap in layout.gaps {
    lines.insert(Int(gap.place) % (lines.size + 1), ",".repeat(gap.commas))
  }

  mark = if layout.has_mark { "\u{feff}" } else { "" }
  ending = if layout.has_cr { "\r\n" } else { "\n" }
  "{mark}{lines.join(ending)}{if layout.ends_last_line { ending } else { "" }}"
}

test "a good table is accepted, however it's laid out" (entries: List<Entry>, layout: Layout) {
  adjustments = AdjustmentTable.from_csv(csv_of(entries, layout))
  for at, entry in entries {
    row = row_of(at, entry)
    expect adjustments.terms(row.root) == :adjusted(row)
  }
}
