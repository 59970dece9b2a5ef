// What a column of labels says about time. `dating_of` decides that, from each label's form.
import ./calendar { Frequency }
import ./label { Form, Label, Part, form_of, words_of }
import ./numerals { are_row_numbers, is_number }
import ./spacing { regularity, spacing_of }

// The first of these that fits is the one that's given.
pub type Dating =
  // The labels are mostly dates, but this row's isn't one.
  | stray(row: Int)
  // They're all bare years with a row each, or all have a month or a quarter. Each is given as a
  // count of months since the year 0, where a quarter or a year counts from its first month.
  | in_full(months: List<Int>)
  // They all have a year, and that's all that can be read.
  | by_year(years: List<Int>)
  // They all have the same year, which tells nothing of their order.
  | one_year
  | undated

pub type Flow = oldest_first | newest_first | jumbled

// A column's dates are all in one style. The last two differ only over such dates as "01/10/2019".
type Style = bare_years | month_first | day_first

pub fn dating_of(texts: [Text]) -> Dating {
  claim if months_of(texts.map(text => Label(text))) is some(months) {
    result is :stray(_) or result == :in_full(months)
  }

  labels = texts.map(text => Label(text))
  if find_stray(labels) is some(row) { return :stray(row) }
  if months_of(labels) is some(months) { return :in_full(months) }
  years = labels.filter_map(label => label.year())
  if years.size < labels.size { return :undated }
  if years.min() == years.max() { :one_year } else { :by_year(years) }
}

// Whether the labels keep to a calendar, as prices that only look like years wouldn't.
pub fn Dating.has_frequency(self) -> Bool {
  self is :in_full(_) or (self is :by_year(years) and frequency_of(years) is not none)
}

// Finds the first label that's no date, such as "Total 1999", among labels that are mostly dates.
fn find_stray(labels: [Label]) -> Int? {
  if usual_style(labels) is some(style)
      and labels.find_where(label => not is_date(label, style)) is some(row)
      and outweigh_the_rest(labels.filter(label => is_date(label, style)), labels.size) {
    return row
  }

  // Other dates are known by their years. Row numbers may look like those, so a number is no stray.
  if labels.count(label => label.form != :yearless) * 2 <= labels.size { return none }
  labels.find_where(label => label.form == :yearless and not is_number(label.text))
}

fn is_date(label: Label, style: Style) -> Bool {
  match label.form {
    :year(_) => style == :bare_years
    :period(_, part) => style != :bare_years and part.exists(style == :day_first)
    :unread(_) | :yearless => false
  }
}

// The style in which over half of the labels are dates. If two are, it's the one that has more.
fn usual_style(labels: [Label]) -> Style? {
  counts = Style.all.map(style => labels.count(label => is_date(label, style)))
  most = try counts.max()
  style = Style.all[try counts.find(most)]
  if most * 2 <= labels.size { return none }
  if style != :bare_years { return style }

  // Row numbers may run into the years, as from 1190 to 1229.
  numbers = labels.map(label => label.text).filter(text => text.to_int() is not none)
  if numbers.size > most and are_row_numbers(numbers) { none } else { style }
}

// Whether these dates show that the other rows aren't periods. Months in another language are often
// read only in part, but those that are read have breaks between them, and are under nine in ten.
fn outweigh_the_rest(dates: [Label], rows: Size) -> Bool {
  months = months_of(dates) else return false
  spacing_of(months) is :even(_) or dates.size * 10 >= rows * 9
}

// Returns none unless there are several labels, and they can all be read in full.
fn months_of(labels: [Label]) -> List<Int>? {
  years = labels.filter_map(label => label.year())
  if years.size < max(labels.size, 2) { return none }
  if labels.all(label => label.form is :year(_)) {
    return if have_a_row_each(years) { years.map(year => 12 * year) } else { none }
  }

  parts = labels.filter_map(label => if label.form is :period(_, part) { part } else { none })
  if parts.size < labels.size { return none }
  if are_split_years(labels, years) or has_day_after_year(labels) { return none }

  // If days and months could be either way round, the months are the more regular.
  [false, true]
    .filter_map(is_day_first => in_months(years, parts, is_day_first))
    .max_by(months => regularity(months))
}

// A quarter from 5 to 12 is counted on into the next years, if it wasn't found as a stray.
fn in_months(years: [Int], parts: [Part], is_day_first: Bool) -> List<Int>? {
  numbers = parts.map(part => part.number(is_day_first))
  if not numbers.all(number => 1 <= number <= 12) { return none }
  may_be_quarters = numbers.all(number => number <= 4)
  List.filled_by(years.size, row => {
    is_quarter = parts[row] is :quarter(_) or (parts[row] is :bare(_) and may_be_quarters)
    12 * years[row] + (numbers[row] - 1) * if is_quarter { 3 } else { 1 }
  })
}

// It's enough that half of the rows have a year to themselves. A few repeats are faults, and not a
// shorter period.
fn have_a_row_each(years: [Int]) -> Bool {
  var rows_in = Map<Int, Int>()
  for year in years { rows_in.get_or_insert(year, 0) += 1 }
  rows_in.count((_, rows) => rows == 1) * 2 >= years.size
}

// In "2004-05, 2005-06" and so on, the second number is the next year and not a month.
fn are_split_years(labels: [Label], years: [Int]) -> Bool {
  for row, label in labels {
    if words_of(label.text).get(1)?.to_int() != (years[row] + 1) % 100 { return false }
  }

  years.min() != years.max()
}

// In "2019 1 April, 2019 1 Juli" and so on, it's a day, since only the word after it changes.
fn has_day_after_year(labels: [Label]) -> Bool {
  first = words_of(labels[0].text)
  if first.size < 3 or first[2].to_int() is not none { return false }
  rows = labels.map(label => words_of(label.text))
  rows.all(words => words.size > 2 and words[1] == first[1])
    and rows.any(words => words[2] != first[2])
}

// Whether a column that could pass for a series is five or more years, or months such as 199001,
// that mostly go by one a row. A few breaks are allowed, so that those are reported.
pub fn are_numbered_periods(cells: [Text]) -> Bool {
  forms = cells.map(cell => {
    if cell.parse_digits(10) is none { Form.yearless } else { form_of(cell) }
  })

  years = forms.map(form => if form is :year(year) { year } else { none })
  months = forms.map(form => match form {
    :period(year, :bare(month)) if 1 <= month <= 12 => some(12 * year + month)
    else => none
  })

  (cells.size >= 5 and mostly_go_by_one(years)) or mostly_go_by_one(months)
}

fn mostly_go_by_one(periods: [Int?]) -> Bool {
  var up = 0, down = 0
  for row in 1..periods.size {
    (some(above), some(period)) = (periods[row - 1], periods[row]) else continue
    if period == above + 1 { up += 1 }
    if period == above - 1 { down += 1 }
  }

  max(up, down) * 2 > periods.size - 1
}

pub fn flow_of(dates: [Int]) -> Flow {
  ascending = dates.sorted()
  if dates == ascending { return :oldest_first }
  if dates == ascending.reversed() { :newest_first } else { :jumbled }
}

// Whether the dates mostly go on from day to day or week to week, and so stay in one month.
pub fn are_days(labels: [Text], months: [Int]) -> Bool {
  var within_a_month = 0
  for row in 1..labels.size {
    if months[row] == months[row - 1] and labels[row] != labels[row - 1] { within_a_month += 1 }
  }

  within_a_month * 2 >= labels.size - 1
}

// Returns none if the years don't all have 1, 4 or 12 rows, as when a row is missing.
pub fn frequency_of(years: [Int]) -> Frequency? {
  Frequency.all.first_where(it => fill_years(years.sorted(), it))
}

// The first and last years may be incomplete, but some year has to be whole.
fn fill_years(years: [Int], frequency: Frequency) -> Bool {
  first = years[0]
  var counts = List.filled(years[years.size - 1] - first + 1, 0)
  for year in years { counts[year - first] += 1 }
  counts.max() == frequency.per_year
    and counts[1..counts.size - 1].all(count => count == frequency.per_year)
}

test "the rows' direction and frequency come from their years" {
  quarters = List.filled_by(11, row => 2000 + (row + 2) / 4)
  expect flow_of(quarters) == :oldest_first and frequency_of(quarters) == :quarter
  expect flow_of(quarters.reversed()) == :newest_first
  expect frequency_of(quarters.reversed()) == :quarter
  expect frequency_of(quarters[..3] + quarters[4..]) is none
  expect flow_of([2001, 2003, 2002]) == :jumbled and frequency_of([2001, 2003, 2002]) == :year
  expect dating_of(["2001", "total"]) == :undated and dating_of([]) is not :by_year(_)
}
