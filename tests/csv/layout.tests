// Lays known rows out as CSV in any way that the desk may, and reads them back.

import csv
import option_chain { Adjustment, AdjustmentTable, Deliverable, Root }

table Heading | written: Str {
  root        | "root"
  underlying  | "underlying"
  deliverable | "deliverable"
  note        | "note"
  capitalized | "Root"
  unnamed     | ""
}

const needed: List<Heading> = [:root, :underlying, :deliverable]

data Layout {
  headings: List<Heading>,
  gaps: List<Gap>,
  has_mark: Bool,  // a byte-order mark
  has_cr: Bool,
  ends_last_line: Bool,
}

// A line that has only commas, or nothing. It may go before the header.
data Gap { place: u8, commas: Commas }
type Commas = Int where 0 <= it <= 8

data Entry { is_under_acme: Bool, words: Text, note: Text }

// Has each needed column once, in the order that was drawn, and any others.
fn columns_of(layout: Layout) -> List<Heading> {
  var columns = List<Heading>()
  for heading in layout.headings + needed {
    if not needed.has(heading) or not columns.has(heading) { columns.push(heading) }
  }

  columns
}

fn entry_row(at: Int, entry: Entry) -> Adjustment {
  underlying: Root = if entry.is_under_acme { "ACME" } else { "BOLT" }
  Adjustment { root: Root("ACME{at}"), underlying, deliverable: "150{entry.words}" }
}

fn cell_of(column: Heading, row: Adjustment, note: Str) -> Text {
  match column {
    :root => row.root
    :underlying => row.underlying
    :deliverable => row.deliverable
    else => note
  }
}

fn is_readable(cell: Str) -> Bool {
  deliverable = Deliverable.of(cell) else return false
  adjustments = AdjustmentTable.of([Adjustment { root: "ACME1", underlying: "ACME", deliverable }])
  not (adjustments.worth("ACME1", Map()) fails :unreadable_deliverable)
}

fn line_of(cells: [Text]) -> Text {
  var writer = csv.Writer.for_programs(',', line_ending: :lf)
  writer.write_row(cells)
  writer.take_text().trim_suffix("\n")
}

fn lines_of(entries: [Entry], layout: Layout) -> List<Text> {
  columns = columns_of(layout)
  var lines: List<Text> = [line_of(columns.map(column => "{column.written}"))]
  for at, entry in entries {
    var cells = columns.map(column => cell_of(column, entry_row(at, entry), entry.note))
    for place in 1..cells.size {
      // Anywhere else, a note may read as a deliverable.
      if columns[place - 1] is :deliverable and is_readable(cells[place]) {
        cells[place] = "was {cells[place]}"
      }
    }

    lines.push(line_of(cells))
  }

  for gap in layout.gaps {
    lines.insert(Int(gap.place) % (lines.size + 1), ",".repeat(gap.commas))
  }

  lines
}

fn csv_of(lines: [Text], layout: Layout) -> Text {
  mark = if layout.has_mark { "\u{feff}" } else { "" }
  ending = if layout.has_cr { "\r\n" } else { "\n" }
  "{mark}{lines.join(ending)}{if layout.ends_last_line { ending } else { "" }}"
}

fn on_one_line(text: Str) -> Text { text.replace("\r", " ").replace("\n", " ") }

test "a good table is accepted, however it's laid out" (drawn: List<Entry>, layout: Layout) {
  entries = drawn.map(entry => Entry {
    ..entry,
    words: on_one_line(entry.words),
    note: on_one_line(entry.note),
  })

  adjustments = AdjustmentTable.from_csv(csv_of(lines_of(entries, layout), layout))
  for at, entry in entries {
    row = entry_row(at, entry)
    expect adjustments.terms(row.root) == :adjusted(row)
  }
}

test "a table is refused at its first cell that spans lines" (drawn: List<Entry>, layout: Layout) {
  last = Entry { is_under_acme: true, words: each("\r", "\n", "\r\n"), note: "" }
  lines = lines_of(drawn + [last], layout)
  at = lines.find_where(line => line != on_one_line(line)) else panic("the last entry has one")
  expect (AdjustmentTable.from_csv(csv_of(lines, layout)) fails csv.RecordError(e))
    and e.line == at + 1
    and "{e.message}" == "a cell can't span lines"
}
