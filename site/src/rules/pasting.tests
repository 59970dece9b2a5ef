import time
import ../testing/labels { counting_from, month_names, quarters_from }
import ../testing/tables { Slip, table_of, with_slips }
import ./setup { Setup, Treatment }
import ./calendar { Frequency }
import ./label { Label }

fn values(pasted: Pasted) -> List<List<F64>> { pasted.sheet.columns.map(column => column.values) }

fn complaint(text: Str) -> Text {
  _ = read(text) catch problem { return problem.message }
  "none"
}

test "a plain table is read with nothing to note" {
  pasted = read("year,a,b\n2001,1,2000.5\n2002,-3,4%")
  expect values(pasted) == [[1.0, -3.0], [2000.5, 4.0]]
  expect pasted.sheet.labels == ["2001", "2002"] and pasted.sheet.frequency == :year
  expect pasted.notes == []
}

test "any table of numbers reads back as it was written" (
  first: (i32, i32),
  rest: List<(i32, i32)>,
) {
  rows = ([first] + rest).map(((a, b)) => (F64(a) / 8.0 + 0.01, F64(b) * 1e-7))
  separator = each(",", "\t", ";", " ")
  text = "a{separator}b\n" + rows.map(((a, b)) => "{a}{separator}{b}").join("\n")
  expect values(read(text)) == [rows.map(row => row.0), rows.map(row => row.1)]
}

test "rows that run backward are turned round, and decimal commas are understood" {
  pasted = read("Jahr;a;b\n2002-01;0,5;1.200\n2001-01;1,5;900")
  expect values(pasted) == [[1.5, 0.5], [900.0, 1200.0]]
  expect pasted.sheet.labels == ["2001-01", "2002-01"]
  expect pasted.notes == [
    "The newest row came first, so the rows were turned round.",
    "Commas are read as decimal marks.",
  ]
}

test "a point is a decimal mark unless there are commas, and commas are always noted" {
  expect values(read("a;b\n1.885;0")) == [[1.885], [0.0]]
  expect values(read("a;b\n1,885;0")) == [[1.885], [0.0]]

  tabbed = read("a\tb\n1,885\t0")
  expect values(tabbed) == [[1885.0], [0.0]]
  expect tabbed.notes.has("Commas are read as thousands separators.")
}

test "incomplete rows are dropped from the ends, but refused in the middle" {
  pasted = read("a,b\n1,\n2,3\n4,5\nNA,6\n7")
  expect values(pasted) == [[2.0, 4.0], [3.0, 5.0]]
  expect pasted.notes[0] == "Dropped 3 incomplete rows from the ends."
  expect complaint("a,b\n1,2\n3,.\n5,6") == "Line 3 has no value for b. A series can't have gaps."
  expect complaint("a,b\n1,\n,2") == "No row has a value for every series."
}

test "a bad cell and jumbled dates are refused" {
  expect complaint("a,b\n1,2\n3,4o") == "Line 3 has “4o” for b, which can't be read as a number."
  expect complaint("year,a,b\n2001,1,2\n2003,1,2\n2002,1,2")
    .starts_with("The dates are out of order")
}

test "a missing year is refused, once incomplete rows are dropped from the ends" {
  expect complaint("year,a,b\n2001,1,2\n2003,1,2").starts_with("Line 3 has “2003” after “2001”.")
  expect read("year,a,b\n1990,,2\n2001,1,2\n2002,1,2\n2002,1,").sheet.labels == ["2001", "2002"]
}

test "each usual way to write a missing value is a gap" {
  gap = each("", ".", "..", "...", "-", "NA", "n/a", "#N/A", "NaN", "null")
  expect values(read("a,b\n1,{gap}\n2,3")) == [[2.0], [3.0]]
}

test "up to 2,000 dated rows are all kept, oldest first, and give their frequency" {
  (frequency, per_year, count) =
    each((Frequency.month, 12, 2000), (Frequency.quarter, 4, 2000), (Frequency.year, 1, 800))

  // The dates run up to 2030, and begin and end partway through a year.
  periods = List.filled_by(count, row => 2030 * per_year + per_year / 2 - count + row)
  lines = periods.map(period => "{period / per_year}-{period % per_year + 1},{period},{-period}")
  pasted = read("date,a,b\n{each(lines, lines.reversed()).join("\n")}")
  expect pasted.sheet.frequency == frequency
  expect values(pasted) == [periods.map(it => F64(it)), periods.map(it => F64(-it))]
}

// A table whose series both count its rows.
fn dated(labels: [Text]) -> Text {
  rows = counting_from(0, labels.size)
  table_of("date,a,b", [labels, rows, rows])
}

const unsorted = "The dates are out of order. Sort the rows by date."

test "rows that are out of order within their years are refused" {
  years_backward = quarters_from(2020, 4) + quarters_from(2019, 4)
  sorted_as_text = List.filled_by(24, row => "{2019 + row / 12}M{row % 12 + 1}").sorted()
  (labels, first_break) = each(
    (years_backward, "line 6, which has “2019 Q1” after “2020 Q4”"),
    (sorted_as_text, "line 3, which has “2019M10” after “2019M1”"),
  )

  expect complaint(dated(labels)) == "{unsorted} The first break is on {first_break}."
}

test "a missing quarter is refused, though it's in the first year or another is repeated" {
  run = quarters_from(2019, 12)
  (labels, fault) = each(
    (run[..1] + run[2..], "Line 3 has “2019 Q3” after “2019 Q1”."),
    (run[..6] + run[5..6] + run[7..], "Line 8 has “2020 Q2” again."),
  )

  expect complaint(dated(labels)).starts_with(fault)
}

// The usual ways to write the period that has this month, counting from the year 0.
fn forms_of(period: Int, frequency: Frequency) -> List<Text> {
  (year, month) = (period / 12, period % 12 + 1)
  (digits, name, day) = (month.zero_pad(2), month_names[month - 1], 1 + period % 5 / 2)
  short = if frequency == :quarter { "Q{(month + 2) / 3}" } else { "M{month}" }
  [
    "{year} {short}",
    "{short}-{year}",
    "{year}{short}",
    "{year}-{digits}",
    "{year}{digits}",
    "{year}{digits}01",
    "{year}-{digits}-28",
    "{month}/{day}/{year}",
    "0{day}.{digits}.{year}",
    "{28 + day}/{month}/{year}",
    "{name} {year}",
    "{year} {name.upper_ascii().utf8_lossy()}",
    "{day}-{name.first_bytes(3)}-{year}",
  ]
}

// `count` periods in a row, from any month. The fourteenth form is a bare year, or else "1990:1".
fn run_of(count: Size, start: u8, frequency: Frequency, form: Int) -> List<Text> {
  step = 12 / frequency.per_year
  List.filled_by(count, row => {
    period = 1990 * 12 + Int(start) + row * step
    bare = if frequency == :year { "" } else { ":{period % 12 / step + 1}" }
    (forms_of(period, frequency) + ["{period / 12}{bare}"])[form]
  })
}

test "a run of dates is read oldest first and at its own frequency, in any form" (
  start: u8,
  length: u8,
  is_backward: Bool,
) {
  (frequency, form) = (each(Frequency.all), each(0..14))
  in_order = run_of(5 + Int(length) % 36, start, frequency, form)
  pasted = read(dated(if is_backward { in_order.reversed() } else { in_order }))
  expect pasted.sheet.labels == in_order and pasted.sheet.frequency == frequency
  expect pasted.notes.size == if is_backward { 1 } else { 0 }
}

test "periods that are missing, repeated or exchanged are refused at the first break" (
  start: u8,
  place: u8,
  length: u8,
  is_backward: Bool,
) {
  (frequency, form) = (each(Frequency.all), each(0..14))
  in_order = run_of(40, start, frequency, form)
  given = if is_backward { in_order.reversed() } else { in_order }
  from = 1 + Int(place) % 38
  to = min(from + 1 + Int(length) % 13, 39)
  fault = "“{given[to]}” after “{given[from - 1]}”."
  expect complaint(dated(given[..from] + given[to..])).starts_with("Line {from + 2} has {fault}")
  expect complaint(dated(given[..from] + given[from - 1..]))
    .starts_with("Line {from + 2} has “{given[from - 1]}” again.")

  var exchanged = copy given
  exchanged.swap(from, to)
  expect complaint(dated(exchanged))
    == "{unsorted} The first break is on line {from + 2}, which has {fault}"

  exchanged = copy given
  exchanged.swap(0, to)
  expect complaint(dated(exchanged)).starts_with(unsorted)
}

test "days and weeks are refused, in any form" (start: u16, is_backward: Bool) {
  (days, form) = (each(1, 7), each(0..5))
  first = time.Date.parse("1990-01-01") else panic("that's a date")
  labels = List.filled_by(30, row => {
    date = first.plus_days(Int(start) + row * days) else panic("it's near")
    (year, month, day) = (date.year, date.month, date.day)
    [
      "{date}",
      "{date}".replace("-", ""),
      "{month}/{day}/{year}",
      "{day}.{month}.{year}",
      "{day} {month_names[month - 1]} {year}",
    ][form]
  })

  expect complaint(dated(if is_backward { labels.reversed() } else { labels }))
    .contains("The page takes monthly, quarterly or yearly rows")
}

test "the first four months of each year aren't taken for its quarters" {
  form = each(0, 1, 2, 3, 5, 6, 7, 8, 9, 10, 11, 12)
  labels = List.filled_by(12, row => forms_of((1990 + row / 4) * 12 + row % 4, :month)[form])
  expect complaint(dated(labels)).starts_with("Line 6 has “{labels[4]}” after “{labels[3]}”.")
}

test "rows that are evenly spaced, but by no period that the page takes, are refused" {
  step = each(2, 4, 6, 24)
  labels = List.filled_by(20, row => forms_of(1990 * 12 + row * step, :month)[3])
  expect complaint(dated(labels)).starts_with("Line 3 has “{labels[1]}” after “1990-01”.")
}

test "years with a hole don't become a series, whatever they're headed" {
  years = List.filled_by(20, row => "{1940 + row + if row < 5 { 0 } else { 1 }}")
  (labels, fault) = each(
    (years, "Line 7 has “1946” after “1944”."),
    (years.reversed(), "Line 17 has “1944” after “1946”."),
  )

  expect complaint(dated(labels).replace("date", each("Jahr", "yr"))).starts_with(fault)
}

test "the day of the month doesn't matter, even where it could be a month" {
  expect read(dated(["1/2/1990", "1/3/1991", "1/2/1992", "1/4/1993"])).sheet.frequency == :year
  expect read(dated(["1990-01-31", "1990-02-01", "1990-03-31"])).sheet.frequency == :month
}

test "quarters may be numbered, change their form, or be of a year such as 2004-05" {
  labels = each(
    List.filled_by(12, row => "{1990 + row / 4}0{row % 4 + 1}"),
    List.filled_by(12, row => "{1990 + row / 4}:0{row % 4 + 1}"),
    List.filled_by(12, row => forms_of(1990 * 12 + row * 3, :quarter)[if row < 6 { 0 } else { 6 }]),
    List.filled_by(12, row => "{2004 + row / 4}-0{5 + row / 4} Q{row % 4 + 1}"),
  )

  pasted = read(dated(labels))
  expect pasted.sheet.frequency == :quarter and pasted.notes == []
}

test "a fiscal year that's written 2019 Apr to 2019 Mar is refused" {
  labels = List.filled_by(each(12, 36), row => "{2019 + row / 12} {month_names[(row + 3) % 12]}")
  expect complaint(dated(labels)).starts_with(unsorted)
}

test "with no months or quarters to go by, a missing row is only noted" {
  parts: List<Text> = each(["", "", "", ""], [" I", " II", " III", " IV"])
  labels = List.filled_by(12, row => "{2019 + row / 4}{parts[row % 4]}")
  expect read(dated(labels)).notes == []
  expect read(dated(labels[..5] + labels[6..])).notes[0].contains("some may be missing")
}

test "dates in a form that isn't known are still put in order by their years" {
  parts: List<Text> = each(
    ["", ".25", ".5", ".75"],
    [" I", " II", " III", " IV"],
    [" 1 Januar", " 1 April", " 1 Juli", " 1 Oktober"],
    ["-21 Apr", "-21 Jul", "-21 Oct", "-21 Jan"],
  )

  labels = List.filled_by(12, row => "{2019 + row / 4}{parts[row % 4]}")
  pasted = read(dated(labels.reversed()))
  expect pasted.sheet.labels == labels and pasted.notes.size == 1
}

test "a row of averages or of codes isn't taken for a period" {
  expect complaint("year,a,b\n2021,1,2\n2020,3,4\n2019,5,6\nAverage,3,4")
    == "Line 5 has “Average” where the other rows have a date. Remove it, or give it a date."
  expect complaint("sasdate,a,b\nTransform:,5,2\n12/1/1959,1,2\n1/1/1960,1,2").starts_with("Line 2")
}

test "nor is a row of names that are numbers, such as maturities" {
  pasted = read("date,2,10\n2020 Q1,1.5,2.5\n2019 Q4,1.6,2.6")
  expect values(pasted) == [[1.6, 1.5], [2.6, 2.5]]
  expect pasted.sheet.columns.map(column => column.name) == ["2", "10"]
}

test "an empty row isn't closed up, unless the dates show that nothing is missing" {
  expect complaint("a\tb\n1\t2\n\t\n3\t4") == "Line 3 has no values. A series can't have gaps."
  expect values(read("year,a,b\n2001,1,2\n,,\n2002,3,4")) == [[1.0, 3.0], [2.0, 4.0]]
}

test "wherever an odd row is put, the periods are read as they were, or its line is named" (
  place: u8,
  is_backward: Bool,
) {
  (frequency, form) = (each(Frequency.month, Frequency.quarter), each(0, 4, 7, 10))
  odd = each("Total,5,5", "date,2,10", ",5,5", "Source: BEA", "date,a,b", ",,", "")
  labels =
    List.filled_by(30, row => forms_of(1990 * 12 + row * 12 / frequency.per_year, frequency)[form])
  text = dated(if is_backward { labels.reversed() } else { labels })
  var lines = text.lines().map(line => Text(line))
  at = 1 + Int(place) % 31
  lines.insert(at, odd)
  changed = lines.join("\n")
  expect complaint(changed).starts_with("Line {at + 1} ") or read(changed).sheet == read(text).sheet
}

test "with no dates, a row that lacks any values is refused, unless it's at an end" (place: u8) {
  (separator, cells) = (each(",", "\t", ";"), each(["", ""], ["", "5"], ["NA", "NA"], [" ", " "]))
  var lines = List.filled_by(9, row => "{row * row}{separator}7")
  at = Int(place) % 10
  lines.insert(at, cells.join(separator))
  text = "a{separator}b\n{lines.join("\n")}"
  if at == 0 or at == 9 {
    expect read(text).sheet.labels.size == 9
  } else {
    expect complaint(text).starts_with("Line {at + 2} has no value")
  }
}

test "row numbers that look like years aren't strays, nor are quarters under their year" {
  numbered = List.filled_by(40, row => "{1190 + row}")
  grouped =
    List.filled_by(40, row => if row % 4 == 0 { "{1990 + row / 4} Q1" } else { "Q{row % 4 + 1}" })
  labels = each(numbered, grouped)
  expect read(dated(labels)).sheet.labels == labels
}

test "a plus sign or an exponent doesn't make a decimal mark into a thousands separator" {
  expect values(read("a\tb\n+0,125\t+1,250")) == [[0.125], [1.25]]
  expect complaint("a;b\n1.5e3;0,5\n1,5;0,5").starts_with("Line 2 has “1.5e3”")
}

// All that the dialog shows of some text.
fn outcome_of(text: Str) -> (Pasted?, Text) {
  (read(text) catch problem { return (none, problem.message) }, "")
}

test "a date in two columns gets just the answer that it would in one" (
  start: u8,
  slips: List<Slip>,
  is_backward: Bool,
) {
  (heading, form) = (each("year,quarter", "YEAR,Quarter", "year,month", "Year,MONTH"), each(0..4))
  is_quarterly = heading.lower_ascii().ends_with("quarter")
  var rows =
    with_slips(List.filled_by(20, row => (Int(start) + row, "{row}")), slips, row => (row.0, ""))
  if is_backward { rows.reverse() }
  var joined = "date,a,b", split = "{heading},a,b"
  for (period, value) in rows {
    if is_quarterly {
      (year, quarter) = (1990 + period / 4, period % 4 + 1)
      joined += "\n{year} Q{quarter},{value},7"
      split += "\n{year},{["", "Q", "q", "0"][form]}{quarter},{value},7"
    } else {
      (year, month, name) = (1990 + period / 12, period % 12 + 1, month_names[period % 12])
      written: List<Text> = ["{month}", month.zero_pad(2), name, "{name.first_bytes(3)}."]
      joined += "\n{year}-{month.zero_pad(2)},{value},7"
      split += "\n{year},{written[form]},{value},7"
    }
  }

  expect outcome_of(split) == outcome_of(joined)
}

test "anything else in those two columns is refused, with its line" (place: u8) {
  (heading, per_year, wrong) = each(
    ("quarter", 4, ["0", "5", "Q0", "Q5", "-1", "1.5", "QQ1", "Q", "Jan", "IV", "NA", ""]),
    ("month", 12, ["0", "13", "Q1", "M1", "-1", "1.5", "Ja", "Jan 1", "Mai", "x", "NA", ""]),
  )

  at = Int(place) % 24
  for odd in wrong.map(it => "1990,{it}") + ["90,1", "199001,1", "1990a,1", "Total,1", ",1"] {
    var lines = List.filled_by(24, row => "{1990 + row / per_year},{row % per_year + 1},{row},7")
    lines[at] = "{odd},0,7"
    message = complaint("year,{heading},a,b\n{lines.join("\n")}")
    expect message.starts_with("Line {at + 2} has ") and message.contains("” for the ")
  }
}

test "incomplete rows are dropped from the ends before those columns are read" {
  pasted = read("year,quarter,a,b\n1989,Annual,,1\n1990,1,1,2\n1990,2,3,4\nSource: BEA")
  expect pasted.sheet.labels == ["1990 Q1", "1990 Q2"]
    and values(pasted) == [[1.0, 3.0], [2.0, 4.0]]
}

test "neither column counts as a series, toward the fewest or the most" {
  expect complaint("year,quarter,a\n1990,1,5").starts_with("It takes at least two series")
  expect read("year,month{",a".repeat(24)}\n1990,1{",5".repeat(24)}").sheet.columns.size == 24
}

test "a quarter or a month anywhere else is still a series" {
  heading = each("date,quarter,a", "year,a,month", "year,quarterly,a")
  expect values(read("{heading}\n1990,1,2\n1991,3,4")) == [[1.0, 3.0], [2.0, 4.0]]
}

// Labels that aren't dates, though most have a year.
fn odd_label(pick: u8, year: Int) -> Text {
  labels: List<Text> = [
    "Total {year}", "{year} average", "{year} YTD", "{year} H2", "{year} QIII", "{year} Q5",
    "{year} M13", "{year}13", "{year}-{year + 9}", "{year}.5", "5812", "Total",
  ]

  labels[Int(pick) % labels.size]
}

fn stray(labels: [Text], row: Int) -> Text {
  "Line {row + 2} has “{labels[row]}” where the other rows have a date. Remove it, or give it a date."
}

data OddRow { place: u8, pick: u8 }

test "no other row is fitted among dates, whether it's added or takes the place of one" (
  start: u8,
  first: OddRow,
  rest: List<OddRow>,
  is_backward: Bool,
) {
  (frequency, form, is_added) = (each(Frequency.all), each(0..14), each(true, false))
  in_order = run_of(20, start, frequency, form)
  var labels = if is_backward { in_order.reversed() } else { copy in_order }
  for odd in [first] + rest[..min(rest.size, if is_added { 18 } else { 1 })] {
    at = Int(odd.place) % (labels.size + 1)
    label = odd_label(odd.pick, 1990 + at)
    if is_added { labels.insert(at, label) } else { labels[at % 20] = label }
  }

  row = labels.find_where(label => not in_order.has(label)) else panic("one is odd")
  expect complaint(dated(labels)) == stray(labels, row)
}

test "a bare year is no date among months or quarters, and they're none among bare years" (
  place: u8,
) {
  (frequency, form) = (each(Frequency.month, Frequency.quarter), each(0..14))
  (parts, years) = (run_of(20, 0, frequency, form), run_of(20, 0, :year, 13))
  (run, odd) = each((parts, years[0]), (years, parts[0]))
  at = Int(place) % 21
  labels = run[..at] + [odd] + run[at..]
  expect complaint(dated(labels)) == stray(labels, at)
}

test "that takes over half of the rows if the dates are unbroken, and otherwise nine in ten" {
  (dates, others, has_hole, is_refused) =
    each((11, 10, false, true), (10, 10, false, false), (27, 3, true, true), (26, 3, true, false))

  var run = run_of(dates + 1, 0, :quarter, 0)
  _ = run.remove(if has_hole { 5 } else { 0 })
  labels = List.filled(others, Text("1989 total")) + run
  expect complaint(dated(labels)) == if is_refused { stray(labels, 0) } else { "none" }
}

test "years such as 2004-05 aren't taken for months with a stray among them" {
  labels = List.filled_by(13, row => "{2000 + row}-{(row + 1).zero_pad(2)}")
  expect read(dated(labels)).sheet.frequency == :year
}

test "among row numbers that run into the years, only a word is a stray" {
  first = each(1198, 2162)
  labels = List.filled_by(40, row => "{first + row}")
  expect read(dated(labels)).sheet.labels == labels
  expect complaint(dated(labels + ["Total"])).starts_with("Line 42 has “Total”")
}

// The ways in which spreadsheets write an amount. The page can read only the first four.
fn amounts_of(value: Int) -> List<Text> {
  (digits, sign) = (value.abs().with_commas(), if value < 0 { "-" } else { "" })
  spaced = digits.replace(",", " ")
  [
    "{value}",
    "{value}.25",
    "{value},5%",
    "{sign}{digits}",
    "{sign}${digits}",
    "£ {value}.50",
    "{sign}R$ {spaced}",
    "{sign}{spaced},5\u{a0}€",
    "{sign}{spaced}",
    "{sign}{digits.replace(",", "\u{202f}")}",
    if value < 0 { "({digits})" } else { digits },
    "(¥{digits})",
    "$({spaced}.5)",
    "[{value}]",
  ]
}

test "a first column of amounts is read or refused just as it would be in second place" (
  values: List<i32>,
  gaps: u8,
) {
  (heading, style) = (each("Oil", ""), each(0..14))

  // It may start late, and it both falls and rises.
  cells = List.filled(Int(gaps) % 8, Text("NA"))
    + ([1807, -2249, 2073] + values.map(value => Int(value))).map(value => amounts_of(value)[style])
  (first, message) = outcome_of("{heading}\tB\tC\n" + cells.map(cell => "{cell}\t7\t8").join("\n"))
  (second, other) = outcome_of("B\t{heading}\tC\n" + cells.map(cell => "7\t{cell}\t8").join("\n"))
  expect message == other.replace("Series 2", "Series 1") and first?.notes == second?.notes
  expect first?.sheet.columns[0].values == second?.sheet.columns[1].values
}

fn with_first(heading: Str, cells: [Text]) -> Text { dated(cells).replace_first("date", heading) }

fn labels_note(heading: Str) -> Text {
  column = if heading == "" { "The first column" } else { "The column “{heading}”" }
  "{column} was taken for labels, and not for a series."
}

test "a first column that's neither dates nor row numbers is a series, or is noted or refused" (
  picks: List<u8>,
  steps: List<u8>,
) {
  var total = 1300, cells = List<Text>()
  for row, step in [u8(3), 20, 7] + steps[..min(steps.size, 20)] {
    total += 2 + Int(step) % 40
    forms: List<Text> = ["{total}.5", "{total} kr", "${total}", "{total * 7}", "x{row}", "NA", ""]
    cells.push(forms[Int(picks.get(row) else picks.first() else 0) % forms.size])
  }

  heading = each("Oil", "", "period")
  pasted = read(with_first(heading, cells)) catch _ { return }

  // Under a word for time, any labels that all have years are dates.
  found = cells.filter_map(cell => Label(cell).year())
  are_dates = heading == "period" and found.size == cells.size and found.min() != found.max()
  is_empty = heading == "" and cells.all(cell => cell == "")
  expect pasted.sheet.columns.size == 3
    or pasted.notes.has(labels_note(heading))
    or are_dates
    or is_empty
}

test "numbers under an empty heading are labels just if they never fall, or never rise" (
  steps: List<u8>,
  is_backward: Bool,
) {
  var numbers = [0.5, 3.0].list()
  for step in steps[..min(steps.size, grid.max_rows - 3)] {
    numbers.push(numbers[numbers.size - 1] + F64(step % 3))
  }

  if is_backward { numbers.reverse() }
  cells = numbers.map(number => "{number}")
  pasted = read(with_first("", cells))
  expect pasted.sheet.labels == cells and pasted.notes.has(labels_note(""))
  expect values(read(with_first("Oil", cells)))[0] == numbers
  expect values(read(with_first("", cells + cells[..1])))[0] == numbers + numbers[..1]
}

test "years, and months such as 199001, get the same answer under any heading as under date" (
  start: u8,
  slips: List<Slip>,
  is_backward: Bool,
) {
  (frequency, form) = each((Frequency.month, 4), (Frequency.year, 13))
  var labels = with_slips(run_of(24, start, frequency, form), slips, _ => "")
  if is_backward { labels.reverse() }
  (heading, footer) = (each("obs", ""), each("", "\nSource: BEA", "\nTotal 1999,5,5"))
  expect outcome_of(with_first(heading, labels) + footer) == outcome_of(dated(labels) + footer)
}

test "numbers of six digits are a series unless they mostly go by one month" {
  (monthly, quarterly) = (run_of(6, 9, :month, 4), run_of(4, 20, :quarter, 4))
  expect values(read(with_first("obs", monthly[..5] + quarterly))).size == 3
  expect complaint(with_first("obs", monthly + quarterly[..3])).starts_with("Line 8 has “199109”")
}

test "dates with brackets or spaces aren't amounts, and neither they nor row numbers get a note" {
  labels = each(
    List.filled_by(12, row => "{1990 + row / 4}({row % 4 + 1})"),
    List.filled_by(12, row => "{1990 + row / 4} {row % 4 + 1}"),
    List.filled_by(12, row => "01 {(row + 1).zero_pad(2)} 1990"),
    List.filled_by(12, row => "{row}"),
  )

  heading = each("obs", "")
  pasted = read(with_first(heading, labels))
  expect pasted.sheet.labels == labels and not pasted.notes.has(labels_note(heading))
}

test "amounts aren't taken for labels whose heading was left out" {
  expect complaint("Oil,B\n$807,39,\n$249,239,").starts_with("Line 2 has “$807” for Oil")
}

// Pieces of a heading, each with what a browser shows for it.
const pieces: List<(Text, Text)> = [
  ("", ""),
  ("a", "a"),
  ("\u{200b}", ""),
  (" a", " a"),
  ("  a", " a"),
  ("\u{a0}a", " a"),
  ("\na", " a"),
  ("é", "é"),
  ("e\u{301}", "é"),
  (" (2)", " (2)"),
  (" (change)", " (change)"),
  ("语".repeat(60), "语".repeat(60)),
  ("𝛑".repeat(60), "𝛑".repeat(60)),
]

data Heading { first: u8, second: u8, treatment: Treatment }

test "whatever the headings and treatments, names are kept whole and no two cards read alike" (
  one: Heading,
  other: Heading,
  rest: List<Heading>,
) {
  drawn = [one, other] + rest[..min(rest.size, 6)]
  headings = drawn.map(it => {
    "x{pieces[Int(it.first) % pieces.size].0}{pieces[Int(it.second) % pieces.size].0}"
  })

  sheet = read("date,\"{headings.join("\",\"")}\"\n2020 Q1{",1".repeat(drawn.size)}").sheet
  for column, heading in headings { expect sheet.columns[column].name.starts_with(heading) }

  var cards = Setup { sheet, treatments: drawn.map(it => it.treatment), lags: 1 }.names()
  for edit card in cards {
    for (piece, shown) in pieces[1..].reversed() { card = card.replace(piece, shown) }
  }

  expect Set.of(cards).size == cards.size
}

test "a name may have 200 characters in any alphabet, and a longer one's column is named" {
  letter = each("a", "ж", "语", "𝛑", "e\u{301}")
  (before, cells, column) =
    each(("", "", 1), ("date,a,", "1990,1,", 3), ("year,month,", "1990,1,", 3))
  name = letter.repeat(200)
  expect read("{before}{name},b\n{cells}1,2").sheet.columns.any(it => it.name == name)
  expect complaint("{before}{name}{letter},b\n{cells}1,2")
    .starts_with("Column {column} has a name of 201 characters")
}

test "names that differ only in case are left as they are" {
  expect read("r,R\n1,2").sheet.columns.map(column => column.name) == ["r", "R"]
}
