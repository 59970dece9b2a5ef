// Turns pasted text into a sheet. It never fills in a value, and it notes whatever it assumed.
import ./dates { Dating }
import ./grid { Grid, Row, Subdivision, Unreadable }
import ./label { form_of }
import ./numerals { DecimalMark, is_gap }
import ./setup { max_series }
import ./sheet { Column, Sheet }
import ./spacing { Pace, runs_evenly, spacing_of }

const out_of_order = "The dates are out of order. Sort the rows by date."

pub data Pasted { sheet: Sheet, notes: List<Text> }

pub fn read(text: Str) -> Pasted {
  given = grid.read(text)
  var notes = List<Text>()
  var rows = complete_rows(given, edit notes)
  if given.subdivision is some(subdivision) {
    for edit row in rows { row.label = date_in(row, subdivision) }
  }

  check_empty_lines(rows, given.empty_lines)
  Pace { frequency, is_newest_first } = pace_of(rows, given.label_heading, edit notes)
  if is_newest_first {
    rows.reverse()
    notes.push("The newest row came first, so the rows were turned round.")
  }

  mark = numerals.likeliest_mark(rows.flat_map(row => row.cells), given.usual_mark)
  if grid.has_commas(rows) {
    meaning = if mark == :comma { "decimal marks" } else { "thousands separators" }
    notes.push("Commas are read as {meaning}.")
  }

  columns = List.filled_by(given.names.size, column => {
    name = given.names[column]
    Column { name, values: rows.map(row => value_in(row, column, name, mark)) }
  })

  if columns.size > max_series {
    notes.push("The first {max_series} series go on the board. Choose others under “Data and fit”.")
  }

  labels =
    List.filled_by(rows.size, i => if rows[i].label == "" { "{i + 1}" } else { rows[i].label })
  Pasted { sheet: Sheet { labels, columns, frequency }, notes }
}

// Series often start or end at different dates, so incomplete rows at either end are dropped.
fn complete_rows(given: Grid, edit notes: List<Text>) -> List<Row> {
  first = given.rows.find_where(is_complete)
    else fail Unreadable { message: "No row has a value for every series." }
  last = given.rows.find_last_where(is_complete) else first
  dropped = given.rows.size - (last + 1 - first)
  if dropped > 0 {
    notes.push("Dropped {dropped.with_noun("incomplete row", "incomplete rows")} from the ends.")
  }

  given.rows[first..last + 1].list()
}

fn is_complete(row: Row) -> Bool { not row.cells.any(cell => is_gap(cell)) }

fn date_in(row: Row, subdivision: Subdivision) -> Text {
  if form_of(row.label) is not :year(_) {
    fail Unreadable {
      message: "Line {row.line} has “{row.label.first_bytes(30)}” for the year, which has to be one such as 1990.",
    }
  }

  subdivision.date(row.label, row.part) else fail Unreadable {
    message: "Line {row.line} has “{row.part.first_bytes(30)}” for the {subdivision.name}, which has to be {subdivision.choices}.",
  }
}

// Without labels, nothing shows whether an empty row was a period.
fn check_empty_lines(rows: [Row], empty_lines: [Int]) {
  if rows.any(row => row.label != "") { return }
  (first, last) = (rows[0].line, rows[rows.size - 1].line)
  if empty_lines.first_where(line => first < line < last) is some(line) {
    fail Unreadable { message: "Line {line} has no values. A series can't have gaps." }
  }
}

// Labels that are neither dates nor row numbers may have been meant as a series.
fn note_labels(heading: Str, labels: [Text], dating: Dating, edit notes: List<Text>) {
  if heading == "" and labels.all(label => label == "") { return }
  if grid.is_time_word(heading) and dating != :undated { return }
  if dating.has_frequency() or numerals.are_row_numbers(labels) { return }
  column = if heading == "" { "The first column" } else { "The column “{heading}”" }
  notes.push("{column} was taken for labels, and not for a series.")
}

// Works out which way the rows run, and how long each one is.
fn pace_of(rows: [Row], heading: Str, edit notes: List<Text>) -> Pace {
  // Dates that can be read are accepted only without a break, and then at their true frequency.
  spec read = dates.dating_of(rows.map(row => row.label))
  claim if succeeds { read is not :stray(_) }
  claim if succeeds and read is :in_full(months) { runs_evenly(months, result) }

  labels = rows.map(row => row.label)
  dating = dates.dating_of(labels)
  note_labels(heading, labels, dating, edit notes)
  match dating {
    :stray(row) => fail Unreadable {
      message: "Line {rows[row].line} has “{labels[row].first_bytes(30)}” where the other rows have a date. Remove it, or give it a date.",
    }
    :in_full(months) => match spacing_of(months) {
      :even(pace) => pace
      :broken(at) => fail Unreadable { message: explain_break(rows, months, at) }
    }
    :by_year(years) => pace_by_years(years, edit notes)
    :one_year | :undated => {
      notes.push("With no years to go by, the rows are taken as quarters, oldest first.")
      Pace { frequency: :quarter, is_newest_first: false }
    }
  }
}

fn explain_break(rows: [Row], months: [Int], at: Int) -> Text {
  labels = rows.map(row => row.label)
  (line, date, above) = (rows[at].line, labels[at].first_bytes(30), labels[at - 1].first_bytes(30))
  fault = if date == above { "“{date}” again" } else { "“{date}” after “{above}”" }
  if dates.are_days(labels, months) {
    "Line {line} has {fault}. The page takes monthly, quarterly or yearly rows, and not daily or weekly ones."
  } else if dates.flow_of(months) == :jumbled {
    "{out_of_order} The first break is on line {line}, which has {fault}."
  } else {
    "Line {line} has {fault}. The rows have to be one month, one quarter or one year apart throughout."
  }
}

// Without months or quarters, the rows of one year may be in any order, and a hole may not show.
fn pace_by_years(years: [Int], edit notes: List<Text>) -> Pace {
  flow = dates.flow_of(years)
  if flow == :jumbled { fail Unreadable { message: out_of_order } }
  frequency = dates.frequency_of(years)
  if frequency is none {
    notes.push(
      "The years don't all have 1, 4 or 12 rows, so some may be missing. They're taken as quarters."
    )
  }

  Pace { frequency: frequency else :quarter, is_newest_first: flow == :newest_first }
}

fn value_in(row: Row, column: Int, name: Str, mark: DecimalMark) -> F64 {
  cell = row.cells[column]
  if is_gap(cell) {
    fail Unreadable {
      message: "Line {row.line} has no value for {name}. A series can't have gaps.",
    }
  }

  numerals.read(cell, mark) else fail Unreadable {
    message: "Line {row.line} has “{cell.first_bytes(30)}” for {name}, which can't be read as a number.",
  }
}
