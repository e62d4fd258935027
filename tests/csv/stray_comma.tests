// A comma that's typed in a deliverable, in a table that has a column after it.

import csv
import option_chain { AdjustmentTable }
import ../desk { usual_prices }
import ../pieces { Pieces, deliverable_of, is_readable }

const with_note = "root,underlying,deliverable,note"

test "a table is refused if the cell after a deliverable reads as one" {
  line = each(
    "ACME2,BOLT,40 BOLT, 310.00 USD",
    `ACME2,BOLT,40 BOLT,"310.00 USD"`,
    "ACME1,ACME,1,500 ACME",
    "USD1,USD,5 BOLT,5 ZED + 1.5 USD",
  )

  advice = "join the parts with + or move that column"
  expect (AdjustmentTable.from_csv("{with_note}\n{line}") fails csv.RecordError(e))
    and "{e}" == "column 4: this reads as more of the deliverable, so {advice}, on line 2"
}

test "any other cell may come after a deliverable" {
  (line, worth) = each(
    ("ACME2,BOLT,40 BOLT + 310.00 USD,was 100 ACME", 595_000),
    ("ACME2,BOLT,40 BOLT,", 285_000),
  )

  expect AdjustmentTable.from_csv("{with_note}\n{line}").worth("ACME2", usual_prices) == worth
}

test "a comma in quotes only makes the deliverable unreadable" {
  adjustments = AdjustmentTable.from_csv("{with_note}\nACME2,BOLT,\"40 BOLT, 310.00 USD\",merger")
  expect adjustments.worth("ACME2", usual_prices) fails :unreadable_deliverable
}

test "a column of old deliverables may be anywhere else" {
  text = each(
    "root,underlying,was,deliverable\nACME1,ACME,100 ACME,150 ACME",
    "root,underlying,deliverable,note,was\nACME1,ACME,150 ACME,split,100 ACME",
  )

  expect AdjustmentTable.from_csv(text).worth("ACME1", usual_prices) == 4_500_000
}

test "a line that has another fault is refused for that" {
  expect AdjustmentTable.from_csv(
    "{with_note}\nACME2,BOLT,40 BOLT, 310.00 USD,merger"
  ) fails csv.ParseError { line: 2, kind: :wrong_cell_count }
  expect (AdjustmentTable.from_csv("{with_note}\nACME2,BOLT,,40 BOLT") fails e)
    and "{e}" == "deliverable: can't be blank, on line 2"
}

test "a comma before other words isn't caught, and the header may have any form" {
  text = "root,underlying,deliverable,100 ACME\nACME2,BOLT,40 BOLT, plus cash"
  expect AdjustmentTable.from_csv(text).worth("ACME2", usual_prices) == 285_000
}

test "the refusal counts every column and line, even one that's unused or empty" {
  text = "note,root,underlying,deliverable,was\n\nx,ACME2,BOLT,40 BOLT,100 ACME"
  advice = "join the parts with + or move that column"
  expect (AdjustmentTable.from_csv(text) fails e)
    and "{e}" == "column 5: this reads as more of the deliverable, so {advice}, on line 3"
}

// The desk leaves off the notes, so each comma's cell has a column to land in.
test "commas that are typed for + never drop a part" (first: Pieces, rest: List<Pieces>) {
  cells = ([first] + rest)
    .map(pieces => deliverable_of(pieces.filter(piece => is_readable(piece))))
    .filter(cell => not cell.is_empty())

  if cells.size < 2 { return }

  notes = ",note".repeat(cells.size - 1)
  underlying = each("ACME", "USD")
  text = each(
    "root,underlying,deliverable{notes}\nACME1,{underlying},{cells.join(",")}",
    "deliverable{notes},underlying,root\n{cells.join(",")},{underlying},ACME1",
  )

  expect AdjustmentTable.from_csv(text) fails csv.RecordError { line: 2, .. }
}
