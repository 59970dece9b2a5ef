// What the labels of some rows say about time. Dates come in too many forms to read in full, but
// nearly all of them have a four-digit year, and that's enough.
import ./calendar { Frequency }

pub type Flow = oldest_first | newest_first | jumbled

pub data Timeline {
  flow: Flow,
  // It's none if the years don't all have 1, 4 or 12 rows, as when a row is missing.
  frequency: Frequency?,
}

// Finds the year in a label such as "2019 Q4", "Q4 2019", "01/10/2019" or "201910".
fn year_of(label: Str) -> Int? {
  var digits = ""
  for byte in label.bytes + [' '] {
    if byte is '0'..='9' {
      digits += "{Char(byte)}"
      continue
    }

    if digits.size is 4 | 6 | 8
        and digits.first_bytes(4).to_int() is some(year)
        and 1200 <= year < 2200 {
      return year
    }

    digits.clear()
  }

  none
}

// Returns none unless every label has a year, and they aren't all the same.
pub fn timeline(labels: [Text]) -> Timeline? {
  years = labels.filter_map(year_of)
  if years.size < labels.size or years.min() == years.max() { return none }

  ascending = years.sorted()
  flow: Flow = if years == ascending {
    :oldest_first
  } else if years == ascending.reversed() {
    :newest_first
  } else {
    :jumbled
  }

  Timeline { flow, frequency: Frequency.all.first_where(it => has_frequency(ascending, it)) }
}

// The first and last years may be incomplete, but some year has to be whole.
fn has_frequency(years: [Int], frequency: Frequency) -> Bool {
  first = years[0]
  var counts = List.filled(years[years.size - 1] - first + 1, 0)
  for year in years { counts[year - first] += 1 }
  counts.max() == frequency.per_year
    and counts[1..counts.size - 1].all(count => count == frequency.per_year)
}

test "years are found in the usual forms of date" {
  expect year_of(each("2019 Q4", "Q4-2019", "01/10/2019", "2019-10-01", "201910", "2019M10"))
    == 2019
  expect year_of(each("Oct-19", "17", "43739", "")) is none
}

test "the rows' direction and frequency come from their years" {
  quarters = List.filled_by(11, row => "{2000 + (row + 2) / 4}")
  expect timeline(quarters) == Timeline { flow: :oldest_first, frequency: :quarter }
  expect timeline(quarters.reversed()) == Timeline { flow: :newest_first, frequency: :quarter }
  expect timeline(quarters[..3] + quarters[4..])?.frequency is none
  expect timeline(["2001", "2003", "2002"]) == Timeline { flow: :jumbled, frequency: :year }
  expect timeline(["2001", "total"]) is none and timeline([]) is none
}
