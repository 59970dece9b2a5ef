// Turns pasted text into a sheet. It never fills in a value, and it notes whatever it assumed.
import ./calendar { Frequency }
import ./dates
import ./grid { Grid, Row, Unreadable }
import ./numerals { DecimalMark, is_gap }
import ./setup { max_series }
import ./sheet { Column, Sheet }

pub data Pasted { sheet: Sheet, notes: List<Text> }

pub fn read(text: Str) -> Pasted {
  given = grid.read(text)
  var notes = List<Text>()
  var rows = complete_rows(given, edit notes)
  check_periods(rows, given.empty_lines)
  frequency = put_in_order(edit rows, edit notes)

  mark = numerals.likeliest_mark(rows.flat_map(row => row.cells), given.usual_mark)
  if grid.has_commas(rows) {
    meaning = if mark == :comma { "decimal marks" } else { "thousands separators" }
    notes.push("Commas are read as {meaning}.")
  }

  columns = List.filled_by(given.names.size, column => {
    name = given.names[column]
    Column { name, values: rows.map(row => value_in(row, column, name, mark)) }
  })

  if columns.size > max_series {
    notes.push("The first {max_series} series go on the board. Choose others under “Data and fit”.")
  }

  labels =
    List.filled_by(rows.size, i => if rows[i].label == "" { "{i + 1}" } else { rows[i].label })
  Pasted { sheet: Sheet { labels, columns, frequency }, notes }
}

// Series often start or end at different dates, so incomplete rows at either end are dropped.
fn complete_rows(given: Grid, edit notes: List<Text>) -> List<Row> {
  first = given.rows.find_where(is_complete)
    else fail Unreadable { message: "No row has a value for every series." }
  last = given.rows.find_last_where(is_complete) else first
  dropped = given.rows.size - (last + 1 - first)
  if dropped > 0 {
    notes.push("Dropped {dropped.with_noun("incomplete row", "incomplete rows")} from the ends.")
  }

  given.rows[first..last + 1].list()
}

fn is_complete(row: Row) -> Bool { not row.cells.any(cell => is_gap(cell)) }

// Every row has to be a period. Without labels, nothing shows whether an empty row was one too.
fn check_periods(rows: [Row], empty_lines: [Int]) {
  if dates.find_stray(rows.map(row => row.label)) is some(stray) {
    Row { line, label, .. } = rows[stray]
    fail Unreadable {
      message: "Line {line} has “{label.first_bytes(30)}” where the other rows have a date. Remove it, or give it a date.",
    }
  }

  if rows.any(row => row.label != "") { return }
  (first, last) = (rows[0].line, rows[rows.size - 1].line)
  if empty_lines.first_where(line => first < line < last) is some(line) {
    fail Unreadable { message: "Line {line} has no values. A series can't have gaps." }
  }
}

// Makes the rows run from the oldest to the newest, and returns how long each one is.
fn put_in_order(edit rows: List<Row>, edit notes: List<Text>) -> Frequency {
  timeline = dates.timeline(rows.map(row => row.label)) else {
    notes.push("With no years to go by, the rows are taken as quarters, oldest first.")
    return :quarter
  }

  match timeline.flow {
    :oldest_first => {}
    :newest_first => {
      rows.reverse()
      notes.push("The newest row came first, so the rows were turned round.")
    }
    :jumbled => fail Unreadable { message: "The dates are out of order. Sort the rows by date." }
  }

  if timeline.is_uneven {
    notes.push("Some dates are missing or repeated, but the rows are taken as evenly spaced.")
  }

  timeline.frequency else {
    notes.push(
      "The years don't all have 1, 4 or 12 rows, so some may be missing. They're taken as quarters."
    )
    return :quarter
  }
}

fn value_in(row: Row, column: Int, name: Str, mark: DecimalMark) -> F64 {
  cell = row.cells[column]
  if is_gap(cell) {
    fail Unreadable {
      message: "Line {row.line} has no value for {name}. A series can't have gaps.",
    }
  }

  numerals.read(cell, mark) else fail Unreadable {
    message: "Line {row.line} has “{cell.first_bytes(30)}” for {name}, which can't be read as a number.",
  }
}
