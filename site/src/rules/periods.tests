// The rows' direction and frequency, and breaks in their dates.
import time
import ../testing/labels { forms_of, month_names, quarters_from, run_of }
import ../testing/reading { complaint, values }
import ../testing/tables { dated }
import ./calendar { Frequency }
import ./pasting { read }

const unsorted = "The dates are out of order. Sort the rows by date."

test "up to 2,000 dated rows are all kept, oldest first, and give their frequency" {
  (frequency, per_year, count) =
    each((Frequency.month, 12, 2000), (Frequency.quarter, 4, 2000), (Frequency.year, 1, 800))

  // The dates run up to 2030, and begin and end partway through a year.
  periods = List.filled_by(count, row => 2030 * per_year + per_year / 2 - count + row)
  lines = periods.map(period => "{period / per_year}-{period % per_year + 1},{period},{-period}")
  pasted = read("date,a,b\n{each(lines, lines.reversed()).join("\n")}")
  expect pasted.sheet.frequency == frequency
  expect values(pasted) == [periods.map(it => F64(it)), periods.map(it => F64(-it))]
}

test "a run of dates is read oldest first and at its own frequency, in any form" (
  start: u8,
  length: u8,
  is_backward: Bool,
) {
  (frequency, form) = (each(Frequency.all), each(0..14))
  in_order = run_of(5 + Int(length) % 36, start, frequency, form)
  pasted = read(dated(if is_backward { in_order.reversed() } else { in_order }))
  expect pasted.sheet.labels == in_order and pasted.sheet.frequency == frequency
  expect pasted.notes.size == if is_backward { 1 } else { 0 }
}

test "the day of the month doesn't matter, even where it could be a month" {
  expect read(dated(["1/2/1990", "1/3/1991", "1/2/1992", "1/4/1993"])).sheet.frequency == :year
  expect read(dated(["1990-01-31", "1990-02-01", "1990-03-31"])).sheet.frequency == :month
}

test "quarters may be numbered, change their form, or be of a year such as 2004-05" {
  labels = each(
    List.filled_by(12, row => "{1990 + row / 4}0{row % 4 + 1}"),
    List.filled_by(12, row => "{1990 + row / 4}:0{row % 4 + 1}"),
    List.filled_by(12, row => forms_of(1990 * 12 + row * 3, :quarter)[if row < 6 { 0 } else { 6 }]),
    List.filled_by(12, row => "{2004 + row / 4}-0{5 + row / 4} Q{row % 4 + 1}"),
  )

  pasted = read(dated(labels))
  expect pasted.sheet.frequency == :quarter and pasted.notes == []
}

test "years such as 2004-05 aren't taken for months with a stray among them" {
  labels = List.filled_by(13, row => "{2000 + row}-{(row + 1).zero_pad(2)}")
  expect read(dated(labels)).sheet.frequency == :year
}

test "dates in a form that isn't known are still put in order by their years" {
  parts: List<Text> = each(
    ["", ".25", ".5", ".75"],
    [" I", " II", " III", " IV"],
    [" 1 Januar", " 1 April", " 1 Juli", " 1 Oktober"],
    ["-21 Apr", "-21 Jul", "-21 Oct", "-21 Jan"],
  )

  labels = List.filled_by(12, row => "{2019 + row / 4}{parts[row % 4]}")
  pasted = read(dated(labels.reversed()))
  expect pasted.sheet.labels == labels and pasted.notes.size == 1
}

test "with no months or quarters to go by, a missing row is only noted" {
  parts: List<Text> = each(["", "", "", ""], [" I", " II", " III", " IV"])
  labels = List.filled_by(12, row => "{2019 + row / 4}{parts[row % 4]}")
  expect read(dated(labels)).notes == []
  expect read(dated(labels[..5] + labels[6..])).notes[0].contains("some may be missing")
}

test "a missing year is refused, once incomplete rows are dropped from the ends" {
  expect complaint("year,a,b\n2001,1,2\n2003,1,2").starts_with("Line 3 has “2003” after “2001”.")
  expect read("year,a,b\n1990,,2\n2001,1,2\n2002,1,2\n2002,1,").sheet.labels == ["2001", "2002"]
}

test "a missing quarter is refused, though it's in the first year or another is repeated" {
  run = quarters_from(2019, 12)
  (labels, fault) = each(
    (run[..1] + run[2..], "Line 3 has “2019 Q3” after “2019 Q1”."),
    (run[..6] + run[5..6] + run[7..], "Line 8 has “2020 Q2” again."),
  )

  expect complaint(dated(labels)).starts_with(fault)
}

test "rows that are out of order within their years are refused" {
  years_backward = quarters_from(2020, 4) + quarters_from(2019, 4)
  sorted_as_text = List.filled_by(24, row => "{2019 + row / 12}M{row % 12 + 1}").sorted()
  (labels, first_break) = each(
    (years_backward, "line 6, which has “2019 Q1” after “2020 Q4”"),
    (sorted_as_text, "line 3, which has “2019M10” after “2019M1”"),
  )

  expect complaint(dated(labels)) == "{unsorted} The first break is on {first_break}."
}

test "periods that are missing, repeated or exchanged are refused at the first break" (
  start: u8,
  place: u8,
  length: u8,
  is_backward: Bool,
) {
  (frequency, form) = (each(Frequency.all), each(0..14))
  in_order = run_of(40, start, frequency, form)
  given = if is_backward { in_order.reversed() } else { in_order }
  from = 1 + Int(place) % 38
  to = min(from + 1 + Int(length) % 13, 39)
  fault = "“{given[to]}” after “{given[from - 1]}”."
  expect complaint(dated(given[..from] + given[to..])).starts_with("Line {from + 2} has {fault}")
  expect complaint(dated(given[..from] + given[from - 1..]))
    .starts_with("Line {from + 2} has “{given[from - 1]}” again.")

  var exchanged = copy given
  exchanged.swap(from, to)
  expect complaint(dated(exchanged))
    == "{unsorted} The first break is on line {from + 2}, which has {fault}"

  exchanged = copy given
  exchanged.swap(0, to)
  expect complaint(dated(exchanged)).starts_with(unsorted)
}

test "days and weeks are refused, in any form" (start: u16, is_backward: Bool) {
  (days, form) = (each(1, 7), each(0..5))
  first = time.Date.parse("1990-01-01") else panic("that's a date")
  labels = List.filled_by(30, row => {
    date = first.plus_days(Int(start) + row * days) else panic("it's near")
    (year, month, day) = (date.year, date.month, date.day)
    [
      "{date}",
      "{date}".replace("-", ""),
      "{month}/{day}/{year}",
      "{day}.{month}.{year}",
      "{day} {month_names[month - 1]} {year}",
    ][form]
  })

  expect complaint(dated(if is_backward { labels.reversed() } else { labels }))
    .contains("The page takes monthly, quarterly or yearly rows")
}

test "the first four months of each year aren't taken for its quarters" {
  form = each(0, 1, 2, 3, 5, 6, 7, 8, 9, 10, 11, 12)
  labels = List.filled_by(12, row => forms_of((1990 + row / 4) * 12 + row % 4, :month)[form])
  expect complaint(dated(labels)).starts_with("Line 6 has “{labels[4]}” after “{labels[3]}”.")
}

test "rows that are evenly spaced, but by no period that the page takes, are refused" {
  step = each(2, 4, 6, 24)
  labels = List.filled_by(20, row => forms_of(1990 * 12 + row * step, :month)[3])
  expect complaint(dated(labels)).starts_with("Line 3 has “{labels[1]}” after “1990-01”.")
}

test "a fiscal year that's written 2019 Apr to 2019 Mar is refused" {
  labels = List.filled_by(each(12, 36), row => "{2019 + row / 12} {month_names[(row + 3) % 12]}")
  expect complaint(dated(labels)).starts_with(unsorted)
}
