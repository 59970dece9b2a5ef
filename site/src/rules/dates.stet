// What the labels of some rows say about time. Dates come in too many forms to read in full, but
// nearly all of them have a four-digit year, and the usual ones have a month or a quarter beside
// it.
import ./calendar { Frequency }
import ./numerals { is_number }
import ./spacing { regularity, spacing_of }

pub type Flow = oldest_first | newest_first | jumbled

// What a column that follows the year may hold. Its heading is the case's name.
pub table Subdivision | choices: Str {
  quarter             | "1 to 4 or Q1 to Q4"
  month               | "1 to 12 or a month's name"
}

// What a label has beside its year. A bare number, as in "1990:1", may be a month or a quarter.
type Part = month(Int) | quarter(Int) | bare(Int)

const month_names: List<Text> = [
  "january", "february", "march", "april", "may", "june", "july", "august", "september", "october",
  "november", "december",
]

// Finds the year in a label such as "2019 Q4", "Q4 2019", "01/10/2019" or "201910".
fn year_of(label: Str) -> Int? {
  var digits = ""
  for byte in label.bytes + [' '] {
    if byte is '0'..='9' {
      digits += "{Char(byte)}"
      continue
    }

    if digits.size is 4 | 6 | 8
        and digits.first_bytes(4).to_int() is some(year)
        and 1200 <= year < 2200 {
      return year
    }

    digits.clear()
  }

  none
}

pub fn is_bare_year(cell: Str) -> Bool { cell.size == 4 and year_of(cell) is not none }

// Whether these are whole numbers that go up by one throughout, or down.
pub fn are_row_numbers(labels: [Text]) -> Bool {
  numbers = labels.filter_map(label => label.to_int().map(number => F64(number)))
  if numbers.size < max(labels.size, 1) { return false }
  steps = List.filled_by(numbers.size - 1, i => numbers[i + 1] - numbers[i])
  steps.all(step => step == 1.0) or steps.all(step => step == -1.0)
}

// Whether these are years, or months such as 199001, that mostly go by one a row. A few breaks are
// allowed, so that those are reported.
pub fn are_numbered_periods(cells: [Text]) -> Bool {
  years = cells.map(cell => if is_bare_year(cell) { year_of(cell) } else { none })
  (cells.size >= 5 and mostly_go_by_one(years))
    or mostly_go_by_one(cells.map(cell => numbered_month(cell)))
}

// Reads "199001" as a count of months since the year 0.
fn numbered_month(cell: Str) -> Int? {
  if cell.size != 6 { return none }
  month = try cell.parse_digits(10) % 100
  if 1 <= month <= 12 { 12 * (try year_of(cell)) + month - 1 } else { none }
}

fn mostly_go_by_one(periods: [Int?]) -> Bool {
  var up = 0, down = 0
  for row in 1..periods.size {
    (some(above), some(period)) = (periods[row - 1], periods[row]) else continue
    if period == above + 1 { up += 1 }
    if period == above - 1 { down += 1 }
  }

  max(up, down) * 2 > periods.size - 1
}

// Whether some labels are surely dates. A price may look like a year, so unless their heading is a
// word for time, they have to have a frequency.
pub fn are_dates(labels: [Text], is_named_for_time: Bool) -> Bool {
  if is_named_for_time { return labels.all(label => year_of(label) is not none) }
  months_of(labels) is not none
    or (years_of(labels) is some(years) and frequency_of(years) is not none)
}

// Finds the first label that's no date, such as "Total 1999", among labels that are mostly dates.
pub fn find_stray(labels: [Text]) -> Int? {
  if find_unread(labels) is some(row) { return row }

  // Other dates are known by their years. Row numbers may look like those, so a number is no stray.
  if labels.count(label => year_of(label) is not none) * 2 <= labels.size { return none }
  labels.find_where(label => year_of(label) is none and not is_number(label))
}

// Finds a label that isn't read in full, if enough are. Months in another language are often read
// only in part, but those that are read have breaks between them, and make up under nine in ten.
fn find_unread(labels: [Text]) -> Int? {
  read = read_in_full(labels)
  if read.size * 2 <= labels.size { return none }
  is_unbroken = spacing_of(try months_of(read)) is :even(_)
  if not is_unbroken and read.size * 10 < labels.size * 9 { return none }
  known = Set.of(read)
  labels.find_where(label => not known.has(label))
}

// The bare years or else the dates with a month or a quarter, whichever there are more of.
fn read_in_full(labels: [Text]) -> List<Text> {
  years = labels.filter(label => is_bare_year(label))
  numbers = labels.filter(label => label.to_int() is not none)

  // Row numbers may run into the years, as from 1190 to 1229.
  var most: List<Text> = if numbers != years and are_row_numbers(numbers) { [] } else { years }
  for is_day_first in [false, true] {
    dates = labels.filter(label => part_of(label, is_day_first)?.exists() == true)
    if dates.size > most.size { most = dates }
  }

  most
}

// Splits "2019M10" into "2019", "m" and "10".
fn words_of(label: Str) -> List<Text> {
  var spaced = "", was_digit = false
  for letter in label.lower_ascii().chars {
    if letter.is_digit() != was_digit { spaced += " " }
    was_digit = letter.is_digit()
    spaced.push_char(if letter is '-' | '/' | '.' | ',' | ':' | '_' { ' ' } else { letter })
  }

  spaced.split(' ').list().filter(word => word != "").map(word => Text(word))
}

fn month_named(word: Str) -> Int? {
  if word.size < 3 { return none }
  1 + try month_names.find_where(name => name.starts_with(word))
}

// Joins a year and the cell after it, as in "1990 Q1" or "1990-01".
pub fn Subdivision.date(self, year: Str, cell: Str) -> Text? {
  match self {
    :quarter => {
      quarter = try (cell.strip_prefix("Q") else cell.strip_prefix("q") else cell).parse_digits(10)
      if 1 <= quarter <= 4 { "{year} Q{quarter}" } else { none }
    }
    :month => {
      month = cell.parse_digits(10) else try month_named(words_of(cell).join(" "))
      if 1 <= month <= 12 { "{year}-{month.zero_pad(2)}" } else { none }
    }
  }
}

// A label's month or quarter, if it's in a known form. `is_day_first` says how to read
// "01/10/2019".
fn part_of(label: Str, is_day_first: Bool) -> Part? {
  // In "2019.5", that may be a half or May.
  if is_number(label) and label.to_int() is none { return none }

  words = words_of(label).filter(word => word != "q" and word != "m")
  at = try words.find_where(word => year_of(word) is not none)
  if words[at].size > 4 {
    number = try words[at].bytes[4..6].utf8()?.to_int()
    return if words[at].size == 6 { :bare(number) } else { :month(number) }
  }

  match if at == 0 { words[1..min(words.size, 2)] } else { words[..at] } {
    [word] => {
      if month_named(word) is some(month) { return :month(month) }
      numbered_part(label, try word.to_int())
    }
    [first, second] => {
      if (month_named(second) else month_named(first)) is some(month) { return :month(month) }
      (one, other) = (try first.to_int(), try second.to_int())
      :month(if is_day_first { other } else { one })
    }
    else => none
  }
}

// A Q marks a number as a quarter. An M, a day or the form 2019-04 marks it as a month.
fn numbered_part(label: Str, number: Int) -> Part {
  match words_of(label)[..] {
    ["q", ..] | [_, "q", ..] => :quarter(number)
    ["m", ..] | [_, "m", ..] | [_, _, "m"] => :month(number)
    [_, _, day, ..] if day.to_int() is not none => :month(number)
    [year, _, ..] if label.starts_with("{year}-0") => :month(number)
    else => :bare(number)
  }
}

fn Part.number(self) -> Int {
  match self {
    :month(number) | :quarter(number) | :bare(number) => number
  }
}

// Some offices give a year's average as its month 13, or its quarter 5.
fn Part.exists(self) -> Bool {
  1 <= @number() <= if self is :quarter(_) { 4 } else { 12 }
}

// Each label's date as a count of months since the year 0, where a quarter or a year counts from
// its first month. Returns none unless there are several labels, and all are in known forms.
pub fn months_of(labels: [Text]) -> List<Int>? {
  years = labels.filter_map(year_of)
  if years.size < max(labels.size, 2) { return none }
  if are_split_years(labels, years) or has_day_after_year(labels) { return none }
  if are_bare_years(labels, years) { return years.map(year => 12 * year) }

  // If days and months could be either way round, the months are the more regular.
  [false, true]
    .map(is_day_first => labels.filter_map(label => part_of(label, is_day_first)))
    .filter(parts => parts.size == labels.size and parts.all(part => 1 <= part.number() <= 12))
    .map(parts => in_months(years, parts))
    .max_by(months => regularity(months))
}

fn in_months(years: [Int], parts: [Part]) -> List<Int> {
  may_be_quarters = parts.all(part => part.number() <= 4)
  List.filled_by(years.size, row => {
    is_quarter = parts[row] is :quarter(_) or (parts[row] is :bare(_) and may_be_quarters)
    12 * years[row] + (parts[row].number() - 1) * if is_quarter { 3 } else { 1 }
  })
}

// Whether these are years with a row each. A few repeats are faults, and not a shorter period.
fn are_bare_years(labels: [Text], years: [Int]) -> Bool {
  var rows_in = Map<Int, Int>()
  for year in years { rows_in.get_or_insert(year, 0) += 1 }
  labels.all(label => is_bare_year(label))
    and rows_in.count((_, rows) => rows == 1) * 2 >= years.size
}

// In "2004-05, 2005-06" and so on, the second number is the next year and not a month.
fn are_split_years(labels: [Text], years: [Int]) -> Bool {
  for row, label in labels {
    if words_of(label).get(1)?.to_int() != (years[row] + 1) % 100 { return false }
  }

  years.min() != years.max()
}

// In "2019 1 April, 2019 1 Juli" and so on, it's a day, since only the word after it changes.
fn has_day_after_year(labels: [Text]) -> Bool {
  first = words_of(labels[0])
  if first.size < 3 or first[2].to_int() is not none { return false }
  rows = labels.map(label => words_of(label))
  rows.all(words => words.size > 2 and words[1] == first[1])
    and rows.any(words => words[2] != first[2])
}

// Returns none unless every label has a year, and they aren't all the same.
pub fn years_of(labels: [Text]) -> List<Int>? {
  years = labels.filter_map(year_of)
  if years.size < labels.size or years.min() == years.max() { none } else { years }
}

pub fn flow_of(dates: [Int]) -> Flow {
  ascending = dates.sorted()
  if dates == ascending { return :oldest_first }
  if dates == ascending.reversed() { :newest_first } else { :jumbled }
}

// Whether the dates mostly go on from day to day or week to week, and so stay in one month.
pub fn are_days(labels: [Text], months: [Int]) -> Bool {
  var within_a_month = 0
  for row in 1..labels.size {
    if months[row] == months[row - 1] and labels[row] != labels[row - 1] { within_a_month += 1 }
  }

  within_a_month * 2 >= labels.size - 1
}

// Returns none if the years don't all have 1, 4 or 12 rows, as when a row is missing.
pub fn frequency_of(years: [Int]) -> Frequency? {
  Frequency.all.first_where(it => has_frequency(years.sorted(), it))
}

// The first and last years may be incomplete, but some year has to be whole.
fn has_frequency(years: [Int], frequency: Frequency) -> Bool {
  first = years[0]
  var counts = List.filled(years[years.size - 1] - first + 1, 0)
  for year in years { counts[year - first] += 1 }
  counts.max() == frequency.per_year
    and counts[1..counts.size - 1].all(count => count == frequency.per_year)
}

test "years are found in the usual forms of date" {
  expect year_of(each("2019 Q4", "Q4-2019", "01/10/2019", "2019-10-01", "201910", "2019M10"))
    == 2019
  expect year_of(each("Oct-19", "17", "43739", "")) is none
}

test "the rows' direction and frequency come from their years" {
  quarters = List.filled_by(11, row => 2000 + (row + 2) / 4)
  expect flow_of(quarters) == :oldest_first and frequency_of(quarters) == :quarter
  expect flow_of(quarters.reversed()) == :newest_first
  expect frequency_of(quarters.reversed()) == :quarter
  expect frequency_of(quarters[..3] + quarters[4..]) is none
  expect flow_of([2001, 2003, 2002]) == :jumbled and frequency_of([2001, 2003, 2002]) == :year
  expect years_of(["2001", "total"]) is none and years_of([]) is none
}
