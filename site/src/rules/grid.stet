// Splits pasted text into cells, and works out which of them are names, labels and values.
import csv
import unicode
import ./dates
import ./label { month_named, words_of }
import ./naming
import ./numerals { DecimalMark, is_amount, is_gap, is_number }

pub const max_columns = 24
pub const max_rows = 2000
pub const max_bytes = 2_000_000
const max_name_size = 200

// Why some text can't be used, in words for the person who pasted it.
pub data Unreadable { message: Text }

// What a column that follows the year may hold. Its heading is the case's name.
pub table Subdivision | choices: Str {
  quarter             | "1 to 4 or Q1 to Q4"
  month               | "1 to 12 or a month's name"
}

// `line` counts from 1, and `label` is empty if the rows have none. If the grid has a subdivision,
// `label` is the year and `part` is the cell after it.
pub data Row { line: Int, label: Text = "", part: Text = "", cells: List<Text> }

// Each row has a cell for each name. `empty_lines` are those that had separators and nothing else.
pub data Grid {
  names: List<Text>,
  label_heading: Text,
  rows: List<Row>,
  subdivision: Subdivision?,
  empty_lines: List<Int>,
  usual_mark: DecimalMark,
}

const time_words: List<Text> = [
  "date", "observation_date", "time", "time_period", "period", "year", "quarter", "month",
]

pub fn is_time_word(heading: Str) -> Bool { time_words.has(heading.lower_ascii()) }

pub fn read(text: Str) -> Grid {
  if text.size > max_bytes {
    fail Unreadable { message: "That's over 2 MB, which is too much." }
  }

  separator = csv.guess_separator(text)
  var empty_lines = List<Int>()
  var rows = split_cells(text, separator, edit empty_lines)
  if rows.is_empty() { fail Unreadable { message: "There's nothing here to read." } }

  var names: List<Text> = if is_header(rows[0].cells) {
    rows.remove(0).cells
  } else {
    List.filled(rows[0].cells.size, "")
  }

  if rows.is_empty() {
    fail Unreadable { message: "There are names here, but no rows of numbers." }
  }

  // R and pandas may leave out the name above the rows' labels.
  if rows.all(row => row.cells.size == names.size + 1 and not is_amount(row.cells[0])) {
    names.insert(0, "")
  }

  width = width_of(names, rows)
  names.truncate(width)
  subdivision = subdivision_in(names)
  var label_heading = ""
  if has_labels(names, rows) {
    label_heading = names.remove(0)
    for edit row in rows { row.label = row.cells.remove(0) }
  }

  if subdivision is not none {
    _ = names.remove(0)
    for edit row in rows {
      if not row.cells.is_empty() { row.part = row.cells.remove(0) }
    }
  }

  check_size(names.size, rows.size)
  check_names(names, width - names.size + 1)
  square_up(edit rows, names.size)

  // Semicolons are mostly used where the comma is taken, as the decimal mark.
  usual_mark: DecimalMark = if separator == ';' and has_commas(rows) { :comma } else { :point }
  Grid { names: series_names(names), label_heading, rows, subdivision, empty_lines, usual_mark }
}

pub fn has_commas(rows: [Row]) -> Bool { rows.any(row => row.cells.any(cell => cell.has(','))) }

// Leaves out blank lines. If no line has a separator, the cells are taken to be between spaces.
fn split_cells(text: Str, separator: csv.Separator, edit empty_lines: List<Int>) -> List<Row> {
  var rows = List<Row>()
  repaired = csv.repair(text, separator, csv.Leniency { quotes: :allow_bare })
  var reader = csv.reader(repaired, separator)
  {
    while reader.next() {
      cells = reader.row.map(cell => Text(cell.trim()))
      if cells.any(cell => not cell.is_empty()) {
        rows.push(Row { line: reader.line, cells })
      } else if cells.size > 1 {
        empty_lines.push(reader.line)
      }
    }
  } catch error {
    fail Unreadable { message: "Line {error.line} can't be read. Check its quotation marks." }
  }

  if rows.all(row => row.cells.size == 1) {
    for edit row in rows {
      row.cells = row.cells[0].split(' ').list().filter(word => word != "").map(word => Text(word))
    }
  }

  rows
}

// A row of data may begin with a label, so the first cell only counts if it's the only one, or if
// it's a word such as "date".
fn is_header(cells: [Text]) -> Bool {
  if is_time_word(cells[0]) { return true }
  cells[min(1, cells.size - 1)..].any(cell => not is_number(cell) and not is_gap(cell))
}

// The number of columns, leaving out any empty ones at the end.
fn width_of(names: [Text], rows: [Row]) -> Size {
  var width = filled_width(names)
  for row in rows {
    filled = filled_width(row.cells)
    if filled > names.size {
      fail Unreadable {
        message: "Line {row.line} has {row.cells.size} cells, but the first line has only {names.size}.",
      }
    }

    width = max(width, filled)
  }

  width
}

fn filled_width(cells: [Text]) -> Size { 1 + (cells.find_last_where(cell => cell != "") else -1) }

fn square_up(edit rows: List<Row>, width: Size) {
  // This takes a cell for every column of every row, however little text there was.
  proved require width <= max_columns and rows.size <= max_rows

  for edit row in rows {
    row.cells = List.filled_by(width, column => row.cells.get(column) else "")
  }
}

// A date takes two columns if they're headed "year" and then "quarter" or "month".
fn subdivision_in(names: [Text]) -> Subdivision? {
  if names[0].lower_ascii() != "year" { return none }
  Subdivision.from_name((try names.get(1)).lower_ascii())
}

// Joins a year and the cell after it, as in "1990 Q1" or "1990-01".
pub fn Subdivision.date(self, year: Str, cell: Str) -> Text? {
  match self {
    :quarter => {
      quarter = try (cell.strip_prefix("Q") else cell.strip_prefix("q") else cell).parse_digits(10)
      if 1 <= quarter <= 4 { "{year} Q{quarter}" } else { none }
    }
    :month => {
      month = cell.parse_digits(10) else try month_named(words_of(cell).join(" "))
      if 1 <= month <= 12 { "{year}-{month.zero_pad(2)}" } else { none }
    }
  }
}

// A first column with a mistyped number or two is still a series, so that the mistake is reported.
fn has_labels(names: [Text], rows: [Row]) -> Bool {
  cells = rows.map(row => row.cells[0])
  if is_time_word(names[0]) or dates.are_numbered_periods(cells) { return true }
  if cells.size >= 5 and numerals.are_row_numbers(cells) { return true }

  has_empty_heading = names[0] == "" and names.any(name => name != "")
  filled = cells.filter(cell => not is_gap(cell))
  amounts = filled.filter(cell => is_amount(cell))
  if amounts.size * 2 > filled.size { return has_empty_heading and run_one_way(amounts) }
  has_empty_heading or filled.count(cell => not is_number(cell)) * 2 > cells.size
}

// Whether these are all numbers, and never fall or never rise.
fn run_one_way(cells: [Text]) -> Bool {
  DecimalMark.all.any(mark => {
    numbers = cells.filter_map(cell => numerals.read(cell, mark))
    steps = List.filled_by(max(numbers.size - 1, 0), i => numbers[i + 1] - numbers[i])
    numbers.size == cells.size
      and (steps.all(step => step >= 0.0) or steps.all(step => step <= 0.0))
  })
}

fn check_size(columns: Size, rows: Size) {
  if columns < 2 {
    fail Unreadable {
      message: "It takes at least two series, side by side, and this has {columns}.",
    }
  }

  if columns > max_columns {
    fail Unreadable {
      message: "This has {columns} series, and the most is {max_columns}. Each series should run down a column.",
    }
  }

  if rows > max_rows {
    fail Unreadable {
      message: "This has {rows.with_commas()} rows, and the most is {max_rows.with_commas()}.",
    }
  }
}

// `first_column` is where the first of these stood in the text, counting from 1.
fn check_names(names: [Text], first_column: Int) {
  for i, name in names {
    // An accent may come as a character of its own, and is then counted with its letter.
    size = unicode.nfc(name).char_count()
    if size > max_name_size {
      fail Unreadable {
        message: "Column {first_column + i} has a name of {size.with_commas()} characters, and the most is {max_name_size}. It begins “{name.first_chars(30)}”.",
      }
    }
  }
}

// Gives each series a name of its own.
fn series_names(headings: [Text]) -> List<Text> {
  naming.distinct(List.filled_by(headings.size, column => {
    if headings[column].is_empty() { "Series {column + 1}" } else { headings[column] }
  }))
}
