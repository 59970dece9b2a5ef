// Finds the heading of each column of a pasted table, and makes the series' names from them.
import unicode
import ./naming
import ./numerals { is_amount, is_gap, is_number }
import ./splitting { Line }
import ./unreadable { Unreadable }

const max_name_size = 200

const time_words: List<Text> = [
  "date", "observation_date", "time", "time_period", "period", "year", "quarter", "month",
]

pub fn is_time_word(heading: Str) -> Bool { time_words.has(heading.lower_ascii()) }

// Takes the first line away if it has the headings. There's one for each column, even if it's
// empty.
pub fn take_headings(edit lines: List<Line>) -> List<Text> {
  if lines.is_empty() { fail Unreadable { message: "There's nothing here to read." } }

  var headings: List<Text> = if are_headings(lines[0].cells) {
    lines.remove(0).cells
  } else {
    List.filled(lines[0].cells.size, "")
  }

  if lines.is_empty() {
    fail Unreadable { message: "There are names here, but no rows of numbers." }
  }

  // R and pandas may leave out the heading above the rows' labels.
  if lines.all(line => line.cells.size == headings.size + 1 and not is_amount(line.cells[0])) {
    headings.insert(0, "")
  }

  headings.truncate(width_of(headings, lines))
  headings
}

// A row of data may begin with a label, so the first cell only counts if it's the only one, or if
// it's a word such as "date".
fn are_headings(cells: [Text]) -> Bool {
  if is_time_word(cells[0]) { return true }
  cells[min(1, cells.size - 1)..].any(cell => not is_number(cell) and not is_gap(cell))
}

// The number of columns, leaving out any empty ones at the end.
fn width_of(headings: [Text], lines: [Line]) -> Size {
  var width = filled_width(headings)
  for line in lines {
    filled = filled_width(line.cells)
    if filled > headings.size {
      fail Unreadable {
        message: "Line {line.number} has {line.cells.size} cells, but the first line has only {headings.size}.",
      }
    }

    width = max(width, filled)
  }

  width
}

fn filled_width(cells: [Text]) -> Size { 1 + (cells.find_last_where(cell => cell != "") else -1) }

// Gives a name of its own to each column after the first `label_columns`.
pub fn series_names(headings: [Text], label_columns: Size) -> List<Text> {
  naming.distinct(List.filled_by(headings.size - label_columns, series => {
    column = label_columns + series
    check_length(headings[column], column)
    if headings[column].is_empty() { "Series {series + 1}" } else { headings[column] }
  }))
}

fn check_length(name: Str, column: Int) {
  // An accent may come as a character of its own, and is then counted with its letter.
  size = unicode.nfc(name).char_count()
  if size > max_name_size {
    fail Unreadable {
      message: "Column {column + 1} has a name of {size.with_commas()} characters, and the most is {max_name_size}. It begins “{name.first_chars(30)}”.",
    }
  }
}
