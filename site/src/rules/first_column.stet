// Whether a pasted table's first column is a series or the rows' labels, and what follows from
// that.
import ./dates { Dating, are_numbered_periods }
import ./headings { is_time_word }
import ./label { form_of, month_named, words_of }
import ./numerals { DecimalMark, are_row_numbers, is_amount, is_gap, is_number }
import ./unreadable { Unreadable, quoted }

pub type FirstColumn =
  | series
  // The year of a date that goes on in the second column.
  | year_then(Subdivision)
  // Labels, since its heading is a word for time.
  | time(heading: Text)
  // Labels, going by its cells.
  | guessed(heading: Text)

// What a column that follows the year may hold. Its heading is the case's name.
pub table Subdivision | choices: Str {
  quarter             | "1 to 4 or Q1 to Q4"
  month               | "1 to 12 or a month's name"
}

// `cells` are the column's own, and `headings` are the whole table's.
pub fn FirstColumn.new(headings: [Text], cells: [Text]) -> FirstColumn {
  heading = headings[0]
  if subdivision_in(headings) is some(subdivision) { return :year_then(subdivision) }
  if is_time_word(heading) { return :time(heading) }
  is_unnamed = heading == "" and headings.any(other => other != "")
  if look_like_labels(cells, is_unnamed) { :guessed(heading) } else { :series }
}

fn subdivision_in(headings: [Text]) -> Subdivision? {
  if headings[0].lower_ascii() != "year" { return none }
  Subdivision.from_name((try headings.get(1)).lower_ascii())
}

// A column with a mistyped number or two is still a series, so that the mistake is reported.
// `is_unnamed` says that it has no heading, though others have.
fn look_like_labels(cells: [Text], is_unnamed: Bool) -> Bool {
  if are_numbered_periods(cells) or (cells.size >= 5 and are_row_numbers(cells)) { return true }

  filled = cells.filter(cell => not is_gap(cell))
  amounts = filled.filter(cell => is_amount(cell))
  if amounts.size * 2 > filled.size { return is_unnamed and run_one_way(amounts) }
  is_unnamed or filled.count(cell => not is_number(cell)) * 2 > cells.size
}

// Whether these are all numbers, and never fall or never rise.
fn run_one_way(cells: [Text]) -> Bool {
  DecimalMark.all.any(mark => {
    numbers = cells.filter_map(cell => numerals.read(cell, mark))
    steps = List.filled_by(max(numbers.size - 1, 0), i => numbers[i + 1] - numbers[i])
    numbers.size == cells.size
      and (steps.all(step => step >= 0.0) or steps.all(step => step <= 0.0))
  })
}

// How many columns come before the series.
pub fn FirstColumn.label_columns(self) -> Size {
  match self {
    :series => 0
    :time(_) | :guessed(_) => 1
    :year_then(_) => 2
  }
}

// Makes a row's label from its cells in those columns. It's empty if there are none.
pub fn FirstColumn.label(self, cells: [Text], line: Int) -> Text {
  match self {
    :series => ""
    :time(_) | :guessed(_) => cells[0]
    :year_then(subdivision) => {
      (year, part) = (cells[0], cells[1])
      if form_of(year) is not :year(_) {
        fail Unreadable {
          message: "Line {line} has {quoted(year)} for the year, which has to be one such as 1990.",
        }
      }

      subdivision.date(year, part) else fail Unreadable {
        message: "Line {line} has {quoted(part)} for the {subdivision.name}, which has to be {subdivision.choices}.",
      }
    }
  }
}

// Joins a year and the cell after it, as in "1990 Q1" or "1990-01".
fn Subdivision.date(self, year: Str, cell: Str) -> Text? {
  match self {
    :quarter => {
      quarter = try (cell.strip_prefix("Q") else cell.strip_prefix("q") else cell).parse_digits(10)
      if 1 <= quarter <= 4 { "{year} Q{quarter}" } else { none }
    }
    :month => {
      month = cell.parse_digits(10) else try month_named(words_of(cell).join(" "))
      if 1 <= month <= 12 { "{year}-{month.zero_pad(2)}" } else { none }
    }
  }
}

// Labels that are neither dates nor row numbers may have been meant as a series. These are only the
// labels of the rows that are kept, since a footer that's dropped doesn't count against them.
pub fn FirstColumn.note(self, labels: [Text], dating: Dating) -> Text? {
  heading = match self {
    :time(heading) if dating == :undated => heading
    :guessed(heading) if not dating.has_frequency() => heading
    else => return none
  }

  if are_row_numbers(labels) or (heading == "" and labels.all(label => label == "")) { return none }
  column = if heading == "" { "The first column" } else { "The column “{heading}”" }
  "{column} was taken for labels, and not for a series."
}
