// Reads the rows of the desk's table from CSV. csv.decode would be shorter, but it accepts a cell
// that spans lines, so two ditto marks could hide a row, and it can't tell a stray comma. Nor does
// it make a claim about a record's fields, so no proof could follow a cell to its row.

import csv
import error
import ./deliverables { Deliverable, has_deliverable_form, check_has_deliverable_form }
import ./rows { Adjustment }
import ./symbols { Root, root_message }

const column_names: List<Text> = ["root", "underlying", "deliverable"]
const line_breaks = ascii_set("\r\n")

// Where the header has each column that's needed, and how many columns it has in all.
data Columns { root: Size, underlying: Size, deliverable: Size, count: Size }

// The text's lines of cells, header first, as the csv library defines them, but for blank ones.
pub spec fn cells_in(text: [u8]) -> List<List<List<u8>>> {
  filled_lines(csv.without_bom(text, true))
}

// Whether the line of `sheet` at `at` has these words in the column with this name.
pub spec fn has_cell(sheet: [List<List<u8>>], at: Int, column: [u8], words: [u8]) -> Bool {
  0 < at < sheet.size and any place in 0..min(sheet[0].size, sheet[at].size) {
    sheet[0][place] == column
      and (every earlier in 0..place { sheet[0][earlier] != column })
      and sheet[at][place] == words
  }
}

pub spec fn spells_row(sheet: [List<List<u8>>], at: Int, row: Adjustment) -> Bool {
  has_cell(sheet, at, "root", row.root.bytes)
    and has_cell(sheet, at, "underlying", row.underlying.bytes)
    and has_cell(sheet, at, "deliverable", row.deliverable.bytes)
    and sheet[at].size == sheet[0].size
}

// Whether no cell holds a CR or an LF. One that did could have another row inside it.
pub spec fn is_one_line(cells: [List<u8>]) -> Bool {
  every cell in cells { not cell.has('\r') and not cell.has('\n') }
}

// Whether the cell straight after the deliverable could be the rest of it.
pub spec fn has_stray_comma(header: [List<u8>], cells: [List<u8>]) -> Bool {
  any place in 1..min(header.size, cells.size) {
    header[place - 1] == "deliverable" and has_deliverable_form(cells[place])
  }
}

spec fn is_blank_line(cells: [List<u8>]) -> Bool {
  every cell in cells { cell.size == 0 }
}

spec fn filled_lines(text: [u8]) -> List<List<List<u8>>> {
  csv.table_of(text, ',').filter(cells => not is_blank_line(cells))
}

// Whether the sheet's lines before `end` are sound, and `rows` has just the rows that they spell.
spec fn spells_rows(sheet: [List<List<u8>>], end: Int, rows: [Adjustment]) -> Bool {
  1 <= end <= sheet.size
    and (every at in 0..end { is_one_line(sheet[at]) })
    and (every at in 1..end { not has_stray_comma(sheet[0], sheet[at]) })
    and (every at in 1..end {
      any row in rows { spells_row(sheet, at, row) }
    })
    and every row in rows {
      any at in 1..end { spells_row(sheet, at, row) }
    }
}

// Returns the row on each line below the header, in order. It fails at the first bad line.
pub fn read_rows(text: Str) -> List<Adjustment> fails csv.ParseError | csv.RecordError {
  spec sheet = cells_in(text)
  claim if succeeds { spells_rows(sheet, sheet.size, result) }

  // csv.named_reader would take a line of commas for the header, or refuse it for its length.
  var reader = csv.reader(text, ','), rows = List<Adjustment>()
  header: List<Text> = if next_filled_line(edit reader) { copy reader.row } else { [] }
  columns = columns_in(header, reader.line)

  spec var done = 1
  while next_filled_line(edit reader) {
    invariant spells_rows(sheet, done, rows) and same_cells(header, sheet[0])
    invariant filled_lines(reader.remaining()) == sheet[done..]

    prove done < sheet.size and same_cells(reader.row, sheet[done])
    rows.push(row_in(reader.row, columns, reader.line))
    prove spells_row(sheet, done, rows[rows.size - 1])
    spec done += 1
  }

  rows
}

fn columns_in(header: [Text], line: Size) -> Columns fails csv.ParseError | csv.RecordError {
  Columns {
    root: place_of("root", header, line),
    underlying: place_of("underlying", header, line),
    deliverable: place_of("deliverable", header, line),
    count: header.size,
  }
}

fn row_in(cells: [Text], columns: Columns, line: Size) -> Adjustment
    fails csv.ParseError | csv.RecordError {
  proved require max(columns.root, max(columns.underlying, columns.deliverable)) < columns.count

  // A comma that's missing, or one that should be in quotes, would move cells to other columns.
  if cells.size != columns.count { fail csv.ParseError { line, kind: :wrong_cell_count } }

  row = Adjustment {
    root: Root.of(cells[columns.root]) else fail refusal("root", line, root_message),
    underlying: Root.of(cells[columns.underlying])
      else fail refusal("underlying", line, root_message),
    deliverable: Deliverable.of(cells[columns.deliverable])
      else fail refusal("deliverable", line, "can't be blank"),
  }

  // This comes last, since it's only a suspicion, and a fault that's certain is reported first.
  refuse_stray_comma(cells, columns.deliverable + 1, line)
  row
}

// If a later cell was left off, a comma that's typed for a + leaves the count of cells right, and
// puts the rest of the deliverable in the cell at `place`.
fn refuse_stray_comma(cells: [Text], place: Size, line: Size) fails csv.RecordError {
  if cells.get(place) is some(cell) and check_has_deliverable_form(cell) {
    fail refusal(
      "column {place + 1}",
      line,
      "this reads as more of the deliverable, so join the parts with + or move that column",
    )
  }
}

// Returns false if there are no more. A spreadsheet saves a blank row as a line of commas.
fn next_filled_line(edit reader: csv.Reader) -> Bool fails csv.ParseError | csv.RecordError {
  proved require reader.separator_byte() == ',' and not reader.is_exact()

  spec lines = filled_lines((old reader).remaining())
  claim reader.separator_byte() == ',' and not reader.is_exact()
  claim if succeeds { result == (lines.size > 0) }
  claim if succeeds and result {
    same_cells(reader.row, lines[0])
      and is_one_line(lines[0])
      and filled_lines(reader.remaining()) == lines[1..]
      and reader.remaining().size < (old reader).remaining().size
  }

  while reader.next() {
    invariant filled_lines(reader.remaining()) == lines
    invariant reader.separator_byte() == ',' and not reader.is_exact()
    invariant reader.remaining().size <= (old reader).remaining().size

    // CSV allows this, but two ditto marks look the same, and would swallow the rows between them.
    // The first such cell begins on the line where its row does.
    if reader.row.find_where(cell => cell.bytes.find_in(line_breaks) is not none) is some(place) {
      fail refusal("column {place + 1}", reader.line, "a cell can't span lines")
    }

    if reader.row.any(cell => not cell.is_empty()) { return true }
  }

  false
}

fn place_of(column: Str, header: [Text], line: Size) -> Size
    fails csv.ParseError | csv.RecordError {
  place = header.find(column) else fail missing_column(column, header, line)
  if header[place + 1..].has(column) { fail csv.ParseError { line, kind: :duplicate_column } }
  place
}

fn missing_column(column: Str, header: [Text], line: Size) -> csv.RecordError {
  unused = header.filter(name => not column_names.has(name)).map(name => quoted(name))
  hint: Text = if unused.is_empty() { "" } else { "no field matches {unused.join(" or ")}" }
  csv.RecordError { ..refusal(column, line, "there's no column with this name"), hint }
}

// The name goes in a message, so it mustn't be able to control a terminal.
fn quoted(name: Str) -> Text {
  var text = "'"
  for char in name.chars {
    if char.is_unsafe_to_print() {
      text.add("\\u\{{Int(char).hex(1)}}")
    } else {
      text.push_char(char)
    }
  }

  "{text}'"
}

fn refusal(column: Str, line: Size, take message: error.Sentence) -> csv.RecordError {
  csv.RecordError { column, line, message }
}

spec fn same_cells(texts: [Text], cells: [List<u8>]) -> Bool {
  texts.size == cells.size and every at in 0..texts.size { texts[at].bytes == cells[at] }
}
