// Turns pasted text into a sheet. It never fills in a value, and it notes whatever it assumed.
import ./grid { Grid, Row }
import ./numerals { DecimalMark, is_gap }
import ./periods { Periods }
import ./setup { max_series }
import ./sheet { Column, Sheet }
import ./unreadable { Unreadable, quoted }

pub data Pasted { sheet: Sheet, notes: List<Text> }

// The refusals and the notes come in the order of these steps.
pub fn read(text: Str) -> Pasted {
  given = grid.read(text)
  var notes = List<Text>()
  var rows = complete_rows(given, edit notes)
  var periods = Periods(rows, given.first_column, edit notes)
  if periods.labels.all(label => label == "") { check_no_empty_row(rows, given.empty_lines) }
  if periods.pace.is_newest_first {
    rows.reverse()
    periods.labels.reverse()
    notes.push("The newest row came first, so the rows were turned round.")
  }

  columns = columns_of(rows, given, edit notes)
  if columns.size > max_series {
    notes.push("The first {max_series} series go on the board. Choose others under “Data and fit”.")
  }

  for row, edit label in periods.labels {
    if label == "" { label = "{row + 1}" }
  }

  Pasted {
    sheet: Sheet { labels: periods.labels, columns, frequency: periods.pace.frequency },
    notes,
  }
}

// Series often start or end at different dates, so incomplete rows at either end are dropped.
fn complete_rows(given: Grid, edit notes: List<Text>) -> List<Row> {
  first = given.rows.find_where(is_complete)
    else fail Unreadable { message: "No row has a value for every series." }
  last = given.rows.find_last_where(is_complete) else first
  dropped = given.rows.size - (last + 1 - first)
  if dropped > 0 {
    notes.push("Dropped {dropped.with_noun("incomplete row", "incomplete rows")} from the ends.")
  }

  given.rows[first..last + 1].list()
}

fn is_complete(row: Row) -> Bool { not row.cells.any(cell => is_gap(cell)) }

// Without labels, nothing shows whether an empty row was a period.
fn check_no_empty_row(rows: [Row], empty_lines: [Int]) {
  (first, last) = (rows[0].line, rows[rows.size - 1].line)
  if empty_lines.first_where(line => first < line < last) is some(line) {
    fail Unreadable { message: "Line {line} has no values. A series can't have gaps." }
  }
}

fn columns_of(rows: [Row], given: Grid, edit notes: List<Text>) -> List<Column> {
  mark = numerals.likeliest_mark(rows.flat_map(row => row.cells), given.usual_mark)
  if grid.has_commas(rows) {
    meaning = if mark == :comma { "decimal marks" } else { "thousands separators" }
    notes.push("Commas are read as {meaning}.")
  }

  List.filled_by(given.names.size, column => {
    name = given.names[column]
    Column { name, values: rows.map(row => value_in(row, column, name, mark)) }
  })
}

fn value_in(row: Row, column: Int, name: Str, mark: DecimalMark) -> F64 {
  cell = row.cells[column]
  if is_gap(cell) {
    fail Unreadable {
      message: "Line {row.line} has no value for {name}. A series can't have gaps.",
    }
  }

  numerals.read(cell, mark) else fail Unreadable {
    message: "Line {row.line} has {quoted(cell)} for {name}, which can't be read as a number.",
  }
}
