// What the labels of some rows say about time. Dates come in too many forms to read in full, but
// nearly all of them have a four-digit year, and the usual ones have a month or a quarter beside
// it.
import ./calendar { Frequency }
import ./numerals { is_number }

pub type Flow = oldest_first | newest_first | jumbled

pub data Timeline {
  flow: Flow,
  // It's none if the years don't all have 1, 4 or 12 rows, as when a row is missing.
  frequency: Frequency?,
  // Whether there's a frequency, but a month or a quarter is missing or repeated all the same.
  is_uneven: Bool = false,
}

const month_names: List<Text> = [
  "january", "february", "march", "april", "may", "june", "july", "august", "september", "october",
  "november", "december",
]

// Finds the year in a label such as "2019 Q4", "Q4 2019", "01/10/2019" or "201910".
fn year_of(label: Str) -> Int? {
  var digits = ""
  for byte in label.bytes + [' '] {
    if byte is '0'..='9' {
      digits += "{Char(byte)}"
      continue
    }

    if digits.size is 4 | 6 | 8
        and digits.first_bytes(4).to_int() is some(year)
        and 1200 <= year < 2200 {
      return year
    }

    digits.clear()
  }

  none
}

// Finds a label such as "Total" among labels that are mostly dates. Row numbers may look like
// years, so a number doesn't count.
pub fn find_stray(labels: [Text]) -> Int? {
  if labels.count(label => year_of(label) is not none) * 2 <= labels.size { return none }
  labels.find_where(label => year_of(label) is none and not is_number(label))
}

// Splits "2019M10" into "2019", "m" and "10".
fn words_of(label: Str) -> List<Text> {
  var spaced = "", was_digit = false
  for letter in label.lower_ascii().chars {
    if letter.is_digit() != was_digit { spaced += " " }
    was_digit = letter.is_digit()
    spaced.push_char(if letter is '-' | '/' | '.' | ',' | ':' | '_' { ' ' } else { letter })
  }

  spaced.split(' ').list().filter(word => word != "").map(word => Text(word))
}

fn month_named(word: Str) -> Int? {
  if word.size < 3 { return none }
  1 + try month_names.find_where(name => name.starts_with(word))
}

// A label's month or quarter, if it's in a known form. `is_day_first` says how to read
// "01/10/2019".
fn part_of(label: Str, is_day_first: Bool) -> Int? {
  // In "2019.5", that may be a half or May.
  if is_number(label) and label.to_int() is none { return none }

  words = words_of(label).filter(word => word != "q" and word != "m")
  at = try words.find_where(word => year_of(word) is not none)
  if words[at].size > 4 { return words[at].bytes[4..6].utf8()?.to_int() }
  match if at == 0 { words[1..min(words.size, 2)] } else { words[..at] } {
    [word] => month_named(word) else word.to_int()
    [first, second] => {
      if (month_named(second) else month_named(first)) is some(month) { return month }
      (one, other) = (try first.to_int(), try second.to_int())
      if is_day_first { other } else { one }
    }
    else => none
  }
}

// Every label's month or quarter. If they can be read two ways, the months vary more than the days.
fn parts_of(labels: [Text]) -> List<Int>? {
  [false, true]
    .map(is_day_first => labels.filter_map(label => part_of(label, is_day_first)))
    .filter(parts => parts.size == labels.size and parts.all(part => 1 <= part <= 12))
    .max_by(parts => (parts.max() else 0) - (parts.min() else 0))
}

// Returns none unless every label has a year, and they aren't all the same.
pub fn timeline(labels: [Text]) -> Timeline? {
  years = labels.filter_map(year_of)
  if years.size < labels.size or years.min() == years.max() { return none }

  // Without months or quarters, the rows of one year may be in any order.
  parts = parts_of(labels) else List.filled(labels.size, 0)
  dates = List.filled_by(labels.size, row => (years[row], parts[row]))
  ascending = dates.sorted()
  flow: Flow = if dates == ascending {
    :oldest_first
  } else if dates == ascending.reversed() {
    :newest_first
  } else {
    :jumbled
  }

  frequency = Frequency.all.first_where(it => has_frequency(years.sorted(), it))
  is_uneven = frequency is some(found) and found != :year and not recurs(ascending, found.per_year)
  Timeline { flow, frequency, is_uneven }
}

// Whether each month or quarter comes round again after `rows` rows.
fn recurs(dates: [(Int, Int)], rows: Size) -> Bool {
  for row in rows..dates.size {
    if dates[row].1 != dates[row - rows].1 { return false }
  }

  true
}

// The first and last years may be incomplete, but some year has to be whole.
fn has_frequency(years: [Int], frequency: Frequency) -> Bool {
  first = years[0]
  var counts = List.filled(years[years.size - 1] - first + 1, 0)
  for year in years { counts[year - first] += 1 }
  counts.max() == frequency.per_year
    and counts[1..counts.size - 1].all(count => count == frequency.per_year)
}

test "years are found in the usual forms of date" {
  expect year_of(each("2019 Q4", "Q4-2019", "01/10/2019", "2019-10-01", "201910", "2019M10"))
    == 2019
  expect year_of(each("Oct-19", "17", "43739", "")) is none
}

test "the rows' direction and frequency come from their years" {
  quarters = List.filled_by(11, row => "{2000 + (row + 2) / 4}")
  expect timeline(quarters) == Timeline { flow: :oldest_first, frequency: :quarter }
  expect timeline(quarters.reversed()) == Timeline { flow: :newest_first, frequency: :quarter }
  expect timeline(quarters[..3] + quarters[4..])?.frequency is none
  expect timeline(["2001", "2003", "2002"]) == Timeline { flow: :jumbled, frequency: :year }
  expect timeline(["2001", "total"]) is none and timeline([]) is none
}
