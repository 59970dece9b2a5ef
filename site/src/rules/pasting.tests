fn values(pasted: Pasted) -> List<List<F64>> { pasted.sheet.columns.map(column => column.values) }

fn complaint(text: Str) -> Text {
  _ = read(text) catch problem { return problem.message }
  "none"
}

test "a plain table is read with nothing to note" {
  pasted = read("year,a,b\n2001,1,2000.5\n2002,-3,4%")
  expect values(pasted) == [[1.0, -3.0], [2000.5, 4.0]]
  expect pasted.sheet.labels == ["2001", "2002"] and pasted.sheet.frequency == :year
  expect pasted.notes == []
}

test "any table of numbers reads back as it was written" (
  first: (i32, i32),
  rest: List<(i32, i32)>,
) {
  rows = ([first] + rest).map(((a, b)) => (F64(a) / 8.0 + 0.01, F64(b) * 1e-7))
  separator = each(",", "\t", ";", " ")
  text = "a{separator}b\n" + rows.map(((a, b)) => "{a}{separator}{b}").join("\n")
  expect values(read(text)) == [rows.map(row => row.0), rows.map(row => row.1)]
}

test "rows that run backward are turned round, and decimal commas are understood" {
  pasted = read("Jahr;a;b\n2002-01;0,5;1.200\n2001-01;1,5;900")
  expect values(pasted) == [[1.5, 0.5], [900.0, 1200.0]]
  expect pasted.sheet.labels == ["2001-01", "2002-01"]
  expect pasted.notes == [
    "The newest row came first, so the rows were turned round.",
    "Commas are read as decimal marks.",
  ]
}

test "a point is a decimal mark unless there are commas, and commas are always noted" {
  expect values(read("a;b\n1.885;0")) == [[1.885], [0.0]]
  expect values(read("a;b\n1,885;0")) == [[1.885], [0.0]]

  tabbed = read("a\tb\n1,885\t0")
  expect values(tabbed) == [[1885.0], [0.0]]
  expect tabbed.notes.has("Commas are read as thousands separators.")
}

test "incomplete rows are dropped from the ends, but refused in the middle" {
  pasted = read("a,b\n1,\n2,3\n4,5\nNA,6\n7")
  expect values(pasted) == [[2.0, 4.0], [3.0, 5.0]]
  expect pasted.notes[0] == "Dropped 3 incomplete rows from the ends."
  expect complaint("a,b\n1,2\n3,.\n5,6") == "Line 3 has no value for b. A series can't have gaps."
  expect complaint("a,b\n1,\n,2") == "No row has a value for every series."
}

test "a bad cell and jumbled dates are refused" {
  expect complaint("a,b\n1,2\n3,4o") == "Line 3 has “4o” for b, which can't be read as a number."
  expect complaint("year,a,b\n2001,1,2\n2003,1,2\n2002,1,2")
    .starts_with("The dates are out of order")
}

test "a missing year is noted" {
  expect read("year,a,b\n2001,1,2\n2003,1,2").notes[0].contains("some may be missing")
}

test "each usual way to write a missing value is a gap" {
  gap = each("", ".", "..", "...", "-", "NA", "n/a", "#N/A", "NaN", "null")
  expect values(read("a,b\n1,{gap}\n2,3")) == [[2.0], [3.0]]
}

test "up to 2,000 dated rows are all kept, oldest first, and give their frequency" {
  (frequency, per_year, count) =
    each((Frequency.month, 12, 2000), (Frequency.quarter, 4, 2000), (Frequency.year, 1, 800))

  // The dates run up to 2030, and begin and end partway through a year.
  periods = List.filled_by(count, row => 2030 * per_year + per_year / 2 - count + row)
  lines = periods.map(period => "{period / per_year}-{period % per_year + 1},{period},{-period}")
  pasted = read("date,a,b\n{each(lines, lines.reversed()).join("\n")}")
  expect pasted.sheet.frequency == frequency
  expect values(pasted) == [periods.map(it => F64(it)), periods.map(it => F64(-it))]
}

// A table whose series both count its rows.
fn dated(labels: [Text]) -> Text {
  "date,a,b\n" + List.filled_by(labels.size, row => "{labels[row]},{row},{row}").join("\n")
}

const out_of_order = "The dates are out of order. Sort the rows by date."
const uneven = "Some dates are missing or repeated, but the rows are taken as evenly spaced."

test "rows that are out of order within their years are refused" {
  years_backward = List.filled_by(8, row => "{2020 - row / 4} Q{row % 4 + 1}")
  sorted_as_text = List.filled_by(24, row => "{2019 + row / 12}M{row % 12 + 1}").sorted()
  expect complaint(dated(each(years_backward, sorted_as_text))) == out_of_order
}

test "a missing quarter is noted, though it's in the first year or another is repeated" {
  quarters = List.filled_by(12, row => "{2019 + row / 4} Q{row % 4 + 1}")
  labels = each(quarters[..1] + quarters[2..], quarters[..6] + quarters[5..6] + quarters[7..])
  expect read(dated(labels)).notes == [uneven]
}

const months: List<Text> = [
  "January", "February", "March", "April", "May", "June", "July", "August", "September", "October",
  "November", "December",
]

// The usual ways to write the period that begins in this month, counting from the year 0.
fn forms_of(period: Int, frequency: Frequency) -> List<Text> {
  (year, month) = (period / 12, period % 12 + 1)
  (digits, name, day) = (month.zero_pad(2), months[month - 1], 1 + period % 5 / 2)
  short = if frequency == :quarter { "Q{month / 3 + 1}" } else { "M{month}" }
  [
    "{year} {short}",
    "{short}-{year}",
    "{year}{short}",
    "{year}-{digits}",
    "{year}{digits}",
    "{year}{digits}01",
    "{year}-{digits}-28",
    "{month}/{day}/{year}",
    "0{day}.{digits}.{year}",
    "{28 + day}/{month}/{year}",
    "{name} {year}",
    "{year} {name.upper_ascii().utf8_lossy()}",
    "{day}-{name.first_bytes(3)}-{year}",
  ]
}

test "dated rows are read oldest first, or else refused or noted, in any form" (
  start: u8,
  from: u8,
  to: u8,
  is_backward: Bool,
) {
  (frequency, form) = (each(Frequency.month, Frequency.quarter), each(0..13))
  periods = List.filled_by(40, row => 1990 * 12 + (Int(start) + row) * 12 / frequency.per_year)
  in_order = periods.map(period => forms_of(period, frequency)[form])
  given = if is_backward { in_order.reversed() } else { in_order }
  pasted = read(dated(given))
  expect pasted.sheet.labels == in_order and pasted.sheet.frequency == frequency
  expect pasted.notes.size == if is_backward { 1 } else { 0 }

  var exchanged = copy given
  exchanged.swap(Int(from) % 40, Int(to) % 40)
  expect exchanged == given or complaint(dated(exchanged)) == out_of_order

  var shorter = copy given
  _ = shorter.remove(1 + Int(from) % 38)
  expect read(dated(shorter)).notes.any(note => note.contains("missing"))
}

test "dates in a form that isn't known are still put in order by their years" {
  parts: List<Text> = each(
    ["", ".25", ".5", ".75"],
    [" I", " II", " III", " IV"],
    [" 1 Januar", " 1 April", " 1 Juli", " 1 Oktober"],
    ["-21 Apr", "-21 Jul", "-21 Oct", "-21 Jan"],
  )

  labels = List.filled_by(12, row => "{2019 + row / 4}{parts[row % 4]}")
  pasted = read(dated(labels.reversed()))
  expect pasted.sheet.labels == labels and pasted.notes.size == 1
}

test "a row of averages or of codes isn't taken for a period" {
  expect complaint("year,a,b\n2021,1,2\n2020,3,4\n2019,5,6\nAverage,3,4")
    == "Line 5 has “Average” where the other rows have a date. Remove it, or give it a date."
  expect complaint("sasdate,a,b\nTransform:,5,2\n12/1/1959,1,2\n1/1/1960,1,2").starts_with("Line 2")
}

test "nor is a row of names that are numbers, such as maturities" {
  pasted = read("date,2,10\n2020 Q1,1.5,2.5\n2019 Q4,1.6,2.6")
  expect values(pasted) == [[1.6, 1.5], [2.6, 2.5]]
  expect pasted.sheet.columns.map(column => column.name) == ["2", "10"]
}

test "an empty row isn't closed up, unless the dates show that nothing is missing" {
  expect complaint("a\tb\n1\t2\n\t\n3\t4") == "Line 3 has no values. A series can't have gaps."
  expect values(read("year,a,b\n2001,1,2\n,,\n2002,3,4")) == [[1.0, 3.0], [2.0, 4.0]]
}

test "wherever an odd row is put, the periods are read as they were, or its line is named" (
  place: u8,
  is_backward: Bool,
) {
  (frequency, form) = (each(Frequency.month, Frequency.quarter), each(0, 4, 7, 10))
  odd = each("Total,5,5", "date,2,10", ",5,5", "Source: BEA", "date,a,b", ",,", "")
  labels =
    List.filled_by(30, row => forms_of(1990 * 12 + row * 12 / frequency.per_year, frequency)[form])
  text = dated(if is_backward { labels.reversed() } else { labels })
  var lines = text.lines().map(line => Text(line))
  at = 1 + Int(place) % 31
  lines.insert(at, odd)
  changed = lines.join("\n")
  expect complaint(changed).starts_with("Line {at + 1} ") or read(changed).sheet == read(text).sheet
}

test "with no dates, a row that lacks any values is refused, unless it's at an end" (place: u8) {
  (separator, cells) = (each(",", "\t", ";"), each(["", ""], ["", "5"], ["NA", "NA"], [" ", " "]))
  var lines = List.filled_by(9, row => "{row * row}{separator}7")
  at = Int(place) % 10
  lines.insert(at, cells.join(separator))
  text = "a{separator}b\n{lines.join("\n")}"
  if at == 0 or at == 9 {
    expect read(text).sheet.labels.size == 9
  } else {
    expect complaint(text).starts_with("Line {at + 2} has no value")
  }
}

test "row numbers that look like years aren't strays, nor are quarters under their year" {
  numbered = List.filled_by(40, row => "{1190 + row}")
  grouped =
    List.filled_by(40, row => if row % 4 == 0 { "{1990 + row / 4} Q1" } else { "Q{row % 4 + 1}" })
  labels = each(numbered, grouped)
  expect read(dated(labels)).sheet.labels == labels
}

test "a plus sign or an exponent doesn't make a decimal mark into a thousands separator" {
  expect values(read("a\tb\n+0,125\t+1,250")) == [[0.125], [1.25]]
  expect complaint("a;b\n1.5e3;0,5\n1,5;0,5").starts_with("Line 2 has “1.5e3”")
}
