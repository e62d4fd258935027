// Reads the rows of the desk's table from CSV. csv.decode would be shorter, but it makes no claim
// about a record's fields, so no proof could follow a cell to its row.

import csv
import error
import ./adjustments { Adjustment, Deliverable }
import ./symbols { Root }

const column_names: List<Text> = ["root", "underlying", "deliverable"]

internal fn read_rows(text: Str) -> List<Adjustment> fails csv.ParseError | csv.RecordError {
  var reader = csv.named_reader(text, ','), rows = List<Adjustment>()
  for name in column_names {
    if not reader.names.has(name) { fail missing_column(reader, name) }
  }

  while reader.next() {
    // A spreadsheet saves a blank row as a line of commas.
    if reader.row.all(cell => cell.is_empty()) { continue }

    rows.push(Adjustment {
      root: root_in(reader, "root"),
      underlying: root_in(reader, "underlying"),
      deliverable: Deliverable.of(cell_in(reader, "deliverable"))
        else fail refusal(reader, "deliverable", "can't be blank"),
    })
  }

  rows
}

fn root_in(reader: csv.Reader, column: Str) -> Root fails csv.RecordError {
  Root.of(cell_in(reader, column)) else fail refusal(
    reader,
    column,
    "must be a capital letter followed by capital letters and digits",
  )
}

fn cell_in(reader: csv.Reader, column: Str) -> Str fails csv.RecordError {
  from reader

  reader.get(column) else fail missing_column(reader, column)
}

fn missing_column(reader: csv.Reader, column: Str) -> csv.RecordError {
  unused = reader.names.filter(name => not column_names.has(name)).map(name => quoted(name))
  hint: Text = if unused.is_empty() { "" } else { "no field matches {unused.join(" or ")}" }
  csv.RecordError { ..refusal(reader, column, "there's no column with this name"), hint }
}

// The name goes in a message, so it mustn't be able to control a terminal.
fn quoted(name: Str) -> Text {
  var text = "'"
  for char in name.chars {
    if char.is_unsafe_to_print() {
      text.add("\\u\{{Int(char).hex(1)}}")
    } else {
      text.push_char(char)
    }
  }

  "{text}'"
}

fn refusal(reader: csv.Reader, column: Str, take message: error.Sentence) -> csv.RecordError {
  csv.RecordError { column, line: reader.line, message }
}
