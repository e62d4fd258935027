// Reads the rows of the desk's table from CSV. csv.decode would be shorter, but it makes no claim
// about a record's fields, so no proof could follow a cell to its row.

import csv
import error
import ./adjustments { Adjustment, Deliverable }
import ./symbols { Root }

const column_names: List<Text> = ["root", "underlying", "deliverable"]

// The text's lines of cells, header first, as the csv library defines them.
pub spec fn cells_in(text: [u8]) -> List<List<List<u8>>> {
  csv.table_of(csv.without_bom(text, true), ',')
}

// Whether the line of `sheet` at `at` has these words in the column with this name.
pub spec fn has_cell(sheet: [List<List<u8>>], at: Int, column: [u8], words: [u8]) -> Bool {
  0 < at < sheet.size and any place in 0..min(sheet[0].size, sheet[at].size) {
    sheet[0][place] == column
      and (every earlier in 0..place { sheet[0][earlier] != column })
      and sheet[at][place] == words
  }
}

pub spec fn spells_row(sheet: [List<List<u8>>], at: Int, row: Adjustment) -> Bool {
  has_cell(sheet, at, "root", row.root.bytes)
    and has_cell(sheet, at, "underlying", row.underlying.bytes)
    and has_cell(sheet, at, "deliverable", row.deliverable.bytes)
}

pub spec fn is_blank_line(cells: [List<u8>]) -> Bool {
  every cell in cells { cell.size == 0 }
}

internal fn read_rows(text: Str) -> List<Adjustment> fails csv.ParseError | csv.RecordError {
  spec sheet = cells_in(text)
  claim if succeeds {
    every at in 1..sheet.size {
      is_blank_line(sheet[at]) or any row in result { spells_row(sheet, at, row) }
    }
  }

  claim if succeeds {
    every row in result {
      any at in 1..sheet.size { spells_row(sheet, at, row) }
    }
  }

  var reader = csv.named_reader(text, ','), rows = List<Adjustment>()
  for name in column_names {
    if not reader.names.has(name) { fail missing_column(reader, name) }
  }

  proof csv.table_splits_at_first_record(reader.names, csv.without_bom(text, true), ',')
  spec var done = 1
  while reader.next() {
    invariant 1 <= done <= sheet.size and csv.table_of(reader.remaining(), ',') == sheet[done..]
    invariant reader.separator_byte() == ',' and not reader.is_exact()
    invariant same_cells(reader.names, sheet[0])
    invariant every at in 1..done {
      is_blank_line(sheet[at]) or any row in rows { spells_row(sheet, at, row) }
    }

    invariant every row in rows {
      any at in 1..done { spells_row(sheet, at, row) }
    }

    prove done < sheet.size and same_cells(reader.row, sheet[done])
    spec done += 1

    // A spreadsheet saves a blank row as a line of commas.
    if reader.row.all(cell => cell.is_empty()) { continue }

    rows.push(Adjustment {
      root: root_in(reader, "root"),
      underlying: root_in(reader, "underlying"),
      deliverable: Deliverable.of(cell_in(reader, "deliverable"))
        else fail refusal(reader, "deliverable", "can't be blank"),
    })

    prove spells_row(sheet, done - 1, rows[rows.size - 1])
  }

  rows
}

fn root_in(reader: csv.Reader, column: Str) -> Root fails csv.RecordError {
  Root.of(cell_in(reader, column)) else fail refusal(
    reader,
    column,
    "must be a capital letter followed by capital letters and digits",
  )
}

fn cell_in(reader: csv.Reader, column: Str) -> Str fails csv.RecordError {
  from reader

  reader.get(column) else fail missing_column(reader, column)
}

fn missing_column(reader: csv.Reader, column: Str) -> csv.RecordError {
  unused = reader.names.filter(name => not column_names.has(name)).map(name => quoted(name))
  hint: Text = if unused.is_empty() { "" } else { "no field matches {unused.join(" or ")}" }
  csv.RecordError { ..refusal(reader, column, "there's no column with this name"), hint }
}

// The name goes in a message, so it mustn't be able to control a terminal.
fn quoted(name: Str) -> Text {
  var text = "'"
  for char in name.chars {
    if char.is_unsafe_to_print() {
      text.add("\\u\{{Int(char).hex(1)}}")
    } else {
      text.push_char(char)
    }
  }

  "{text}'"
}

fn refusal(reader: csv.Reader, column: Str, take message: error.Sentence) -> csv.RecordError {
  csv.RecordError { column, line: reader.line, message }
}

spec fn same_cells(texts: [Text], cells: [List<u8>]) -> Bool {
  texts.size == cells.size and every at in 0..texts.size { texts[at].bytes == cells[at] }
}
