// Reads the rows of the desk's table from CSV. csv.decode would be shorter, but it makes no claim
// about a record's fields, so no proof could follow a cell to its row.

import csv
import error
import ./deliverables { Deliverable, has_deliverable_form, reads_as_deliverable }
import ./rows { Adjustment }
import ./symbols { Root }

const column_names: List<Text> = ["root", "underlying", "deliverable"]
const line_breaks = ascii_set("\r\n")

// The text's lines of cells, header first, as the csv library defines them, but for blank ones.
pub spec fn cells_in(text: [u8]) -> List<List<List<u8>>> {
  filled_lines(csv.without_bom(text, true))
}

// Whether the line of `sheet` at `at` has these words in the column with this name.
pub spec fn has_cell(sheet: [List<List<u8>>], at: Int, column: [u8], words: [u8]) -> Bool {
  0 < at < sheet.size and any place in 0..min(sheet[0].size, sheet[at].size) {
    sheet[0][place] == column
      and (every earlier in 0..place { sheet[0][earlier] != column })
      and sheet[at][place] == words
  }
}

pub spec fn spells_row(sheet: [List<List<u8>>], at: Int, row: Adjustment) -> Bool {
  has_cell(sheet, at, "root", row.root.bytes)
    and has_cell(sheet, at, "underlying", row.underlying.bytes)
    and has_cell(sheet, at, "deliverable", row.deliverable.bytes)
    and sheet[at].size == sheet[0].size
}

// Whether no cell holds a CR or an LF. One that did could have another row inside it.
pub spec fn is_one_line(cells: [List<u8>]) -> Bool {
  every cell in cells { not cell.has('\r') and not cell.has('\n') }
}

// Whether the cell straight after the deliverable could be the rest of it.
pub spec fn has_stray_comma(header: [List<u8>], cells: [List<u8>]) -> Bool {
  any place in 1..min(header.size, cells.size) {
    header[place - 1] == "deliverable" and has_deliverable_form(cells[place])
  }
}

spec fn is_blank_line(cells: [List<u8>]) -> Bool {
  every cell in cells { cell.size == 0 }
}

spec fn filled_lines(text: [u8]) -> List<List<List<u8>>> {
  csv.table_of(text, ',').filter(cells => not is_blank_line(cells))
}

internal fn read_rows(text: Str) -> List<Adjustment> fails csv.ParseError | csv.RecordError {
  spec sheet = cells_in(text)
  claim if succeeds {
    every cells in sheet { is_one_line(cells) }
  }

  claim if succeeds {
    every at in 1..sheet.size { not has_stray_comma(sheet[0], sheet[at]) }
  }

  claim if succeeds {
    every at in 1..sheet.size {
      any row in result { spells_row(sheet, at, row) }
    }
  }

  claim if succeeds {
    every row in result {
      any at in 1..sheet.size { spells_row(sheet, at, row) }
    }
  }

  // csv.named_reader would take a line of commas for the header, or refuse it for its length.
  var reader = csv.reader(text, ','), rows = List<Adjustment>()
  header: List<Text> = if next_filled_line(edit reader) { copy reader.row } else { [] }
  root_at = place_of("root", header, reader.line)
  underlying_at = place_of("underlying", header, reader.line)
  deliverable_at = place_of("deliverable", header, reader.line)

  spec var done = 1
  while next_filled_line(edit reader) {
    invariant 1 <= done <= sheet.size and filled_lines(reader.remaining()) == sheet[done..]
    invariant same_cells(header, sheet[0])
    invariant every at in 0..done { is_one_line(sheet[at]) }
    invariant every at in 1..done { not has_stray_comma(sheet[0], sheet[at]) }

    // Each line that's been read has its row.
    invariant every at in 1..done {
      any row in rows { spells_row(sheet, at, row) }
    }

    // Each row came from such a line.
    invariant every row in rows {
      any at in 1..done { spells_row(sheet, at, row) }
    }

    prove done < sheet.size and same_cells(reader.row, sheet[done])
    spec done += 1

    // A comma that's missing, or one that should be in quotes, would move cells to other columns.
    if reader.row.size != header.size {
      fail csv.ParseError { line: reader.line, kind: :wrong_cell_count }
    }

    rows.push(Adjustment {
      root: root_in(reader.row[root_at], "root", reader.line),
      underlying: root_in(reader.row[underlying_at], "underlying", reader.line),
      deliverable: Deliverable.of(reader.row[deliverable_at])
        else fail refusal("deliverable", reader.line, "can't be blank"),
    })

    // If a later cell was left off, a comma that's typed for a + leaves the count of cells right.
    if reader.row.get(deliverable_at + 1) is some(next) and reads_as_deliverable(next) {
      fail refusal(
        "column {deliverable_at + 2}",
        reader.line,
        "this reads as more of the deliverable, so join the parts with + or move that column",
      )
    }

    prove spells_row(sheet, done - 1, rows[rows.size - 1])
  }

  rows
}

// Returns false if there are no more. A spreadsheet saves a blank row as a line of commas.
fn next_filled_line(edit reader: csv.Reader) -> Bool fails csv.ParseError | csv.RecordError {
  proved require reader.separator_byte() == ',' and not reader.is_exact()

  spec lines = filled_lines((old reader).remaining())
  claim reader.separator_byte() == ',' and not reader.is_exact()
  claim if succeeds { result == (lines.size > 0) }
  claim if succeeds and result {
    same_cells(reader.row, lines[0])
      and is_one_line(lines[0])
      and filled_lines(reader.remaining()) == lines[1..]
      and reader.remaining().size < (old reader).remaining().size
  }

  while reader.next() {
    invariant filled_lines(reader.remaining()) == lines
    invariant reader.separator_byte() == ',' and not reader.is_exact()
    invariant reader.remaining().size <= (old reader).remaining().size

    // CSV allows this, but two ditto marks look the same, and would swallow the rows between them.
    // The first such cell begins on the line where its row does.
    if reader.row.find_where(cell => cell.bytes.find_in(line_breaks) is not none) is some(place) {
      fail refusal("column {place + 1}", reader.line, "a cell can't span lines")
    }

    if reader.row.any(cell => not cell.is_empty()) { return true }
  }

  false
}

fn place_of(column: Str, header: [Text], line: Size) -> Size
    fails csv.ParseError | csv.RecordError {
  place = header.find(column) else fail missing_column(column, header, line)
  if header[place + 1..].has(column) { fail csv.ParseError { line, kind: :duplicate_column } }
  place
}

fn root_in(cell: Str, column: Str, line: Size) -> Root fails csv.RecordError {
  Root.of(cell) else fail refusal(
    column,
    line,
    "must be a capital letter followed by capital letters and digits",
  )
}

fn missing_column(column: Str, header: [Text], line: Size) -> csv.RecordError {
  unused = header.filter(name => not column_names.has(name)).map(name => quoted(name))
  hint: Text = if unused.is_empty() { "" } else { "no field matches {unused.join(" or ")}" }
  csv.RecordError { ..refusal(column, line, "there's no column with this name"), hint }
}

// The name goes in a message, so it mustn't be able to control a terminal.
fn quoted(name: Str) -> Text {
  var text = "'"
  for char in name.chars {
    if char.is_unsafe_to_print() {
      text.add("\\u\{{Int(char).hex(1)}}")
    } else {
      text.push_char(char)
    }
  }

  "{text}'"
}

fn refusal(column: Str, line: Size, take message: error.Sentence) -> csv.RecordError {
  csv.RecordError { column, line, message }
}

spec fn same_cells(texts: [Text], cells: [List<u8>]) -> Bool {
  texts.size == cells.size and every at in 0..texts.size { texts[at].bytes == cells[at] }
}
