// Rows among the dates that aren't periods.
import ../testing/labels { forms_of, run_of }
import ../testing/reading { complaint }
import ../testing/tables { dated }
import ./pasting { read }

fn stray(labels: [Text], row: Int) -> Text {
  "Line {row + 2} has “{labels[row]}” where the other rows have a date. Remove it, or give it a date."
}

test "a row of averages or of codes isn't taken for a period" {
  expect complaint("year,a,b\n2021,1,2\n2020,3,4\n2019,5,6\nAverage,3,4")
    == "Line 5 has “Average” where the other rows have a date. Remove it, or give it a date."
  expect complaint("sasdate,a,b\nTransform:,5,2\n12/1/1959,1,2\n1/1/1960,1,2").starts_with("Line 2")
}

test "wherever an odd row is put, the periods are read as they were, or its line is named" (
  place: u8,
  is_backward: Bool,
) {
  (frequency, form) = (each(Frequency.month, Frequency.quarter), each(0, 4, 7, 10))
  odd = each("Total,5,5", "date,2,10", ",5,5", "Source: BEA", "date,a,b", ",,", "")
  labels =
    List.filled_by(30, row => forms_of(1990 * 12 + row * 12 / frequency.per_year, frequency)[form])
  text = dated(if is_backward { labels.reversed() } else { labels })
  var lines = text.lines().map(line => Text(line))
  at = 1 + Int(place) % 31
  lines.insert(at, odd)
  changed = lines.join("\n")
  expect complaint(changed).starts_with("Line {at + 1} ") or read(changed).sheet == read(text).sheet
}

// Labels that aren't dates, though most have a year.
fn odd_label(pick: u8, year: Int) -> Text {
  labels: List<Text> = [
    "Total {year}", "{year} average", "{year} YTD", "{year} H2", "{year} QIII", "{year} Q5",
    "{year} M13", "{year}13", "{year}-{year + 9}", "{year}.5", "5812", "Total",
  ]

  labels[Int(pick) % labels.size]
}

data OddRow { place: u8, pick: u8 }

test "no other row is fitted among dates, whether it's added or takes the place of one" (
  start: u8,
  first: OddRow,
  rest: List<OddRow>,
  is_backward: Bool,
) {
  (frequency, form, is_added) = (each(Frequency.all), each(0..14), each(true, false))
  in_order = run_of(20, start, frequency, form)
  var labels = if is_backward { in_order.reversed() } else { copy in_order }
  for odd in [first] + rest[..min(rest.size, if is_added { 18 } else { 1 })] {
    at = Int(odd.place) % (labels.size + 1)
    label = odd_label(odd.pick, 1990 + at)
    if is_added { labels.insert(at, label) } else { labels[at % 20] = label }
  }

  row = labels.find_where(label => not in_order.has(label)) else panic("one is odd")
  expect complaint(dated(labels)) == stray(labels, row)
}

test "a bare year is no date among months or quarters, and they're none among bare years" (
  place: u8,
) {
  (frequency, form) = (each(Frequency.month, Frequency.quarter), each(0..14))
  (parts, years) = (run_of(20, 0, frequency, form), run_of(20, 0, :year, 13))
  (run, odd) = each((parts, years[0]), (years, parts[0]))
  at = Int(place) % 21
  labels = run[..at] + [odd] + run[at..]
  expect complaint(dated(labels)) == stray(labels, at)
}

test "that takes over half of the rows if the dates are unbroken, and otherwise nine in ten" {
  (dates, others, has_hole, is_refused) =
    each((11, 10, false, true), (10, 10, false, false), (27, 3, true, true), (26, 3, true, false))

  var run = run_of(dates + 1, 0, :quarter, 0)
  _ = run.remove(if has_hole { 5 } else { 0 })
  labels = List.filled(others, Text("1989 total")) + run
  expect complaint(dated(labels)) == if is_refused { stray(labels, 0) } else { "none" }
}

test "row numbers that look like years aren't strays, nor are quarters under their year" {
  numbered = List.filled_by(40, row => "{1190 + row}")
  grouped =
    List.filled_by(40, row => if row % 4 == 0 { "{1990 + row / 4} Q1" } else { "Q{row % 4 + 1}" })
  labels = each(numbered, grouped)
  expect read(dated(labels)).sheet.labels == labels
}

test "among row numbers that run into the years, only a word is a stray" {
  first = each(1198, 2162)
  labels = List.filled_by(40, row => "{first + row}")
  expect read(dated(labels)).sheet.labels == labels
  expect complaint(dated(labels + ["Total"])).starts_with("Line 42 has “Total”")
}
