// Whether a first column is a series or labels, and then dates that take two columns.
import ../testing/labels { month_names, run_of }
import ../testing/reading { complaint, outcome_of, values }
import ../testing/tables { Slip, dated, with_slips }
import ./calendar { Frequency }
import ./grid
import ./label { Label }
import ./pasting { read }

// The ways in which spreadsheets write an amount. The page can read only the first four.
fn amounts_of(value: Int) -> List<Text> {
  (digits, sign) = (value.abs().with_commas(), if value < 0 { "-" } else { "" })
  spaced = digits.replace(",", " ")
  [
    "{value}",
    "{value}.25",
    "{value},5%",
    "{sign}{digits}",
    "{sign}${digits}",
    "£ {value}.50",
    "{sign}R$ {spaced}",
    "{sign}{spaced},5\u{a0}€",
    "{sign}{spaced}",
    "{sign}{digits.replace(",", "\u{202f}")}",
    if value < 0 { "({digits})" } else { digits },
    "(¥{digits})",
    "$({spaced}.5)",
    "[{value}]",
  ]
}

test "a first column of amounts is read or refused just as it would be in second place" (
  values: List<i32>,
  gaps: u8,
) {
  (heading, style) = (each("Oil", ""), each(0..14))

  // It may start late, and it both falls and rises.
  cells = List.filled(Int(gaps) % 8, Text("NA"))
    + ([1807, -2249, 2073] + values.map(value => Int(value))).map(value => amounts_of(value)[style])
  (first, message) = outcome_of("{heading}\tB\tC\n" + cells.map(cell => "{cell}\t7\t8").join("\n"))
  (second, other) = outcome_of("B\t{heading}\tC\n" + cells.map(cell => "7\t{cell}\t8").join("\n"))
  expect message == other.replace("Series 2", "Series 1") and first?.notes == second?.notes
  expect first?.sheet.columns[0].values == second?.sheet.columns[1].values
}

fn with_first(heading: Str, cells: [Text]) -> Text { dated(cells).replace_first("date", heading) }

fn labels_note(heading: Str) -> Text {
  column = if heading == "" { "The first column" } else { "The column “{heading}”" }
  "{column} was taken for labels, and not for a series."
}

test "a first column that's neither dates nor row numbers is a series, or is noted or refused" (
  picks: List<u8>,
  steps: List<u8>,
) {
  var total = 1300, cells = List<Text>()
  for row, step in [u8(3), 20, 7] + steps[..min(steps.size, 20)] {
    total += 2 + Int(step) % 40
    forms: List<Text> = ["{total}.5", "{total} kr", "${total}", "{total * 7}", "x{row}", "NA", ""]
    cells.push(forms[Int(picks.get(row) else picks.first() else 0) % forms.size])
  }

  heading = each("Oil", "", "period")
  pasted = read(with_first(heading, cells)) catch _ { return }

  // Under a word for time, any labels that all have years are dates.
  found = cells.filter_map(cell => Label(cell).year())
  are_dates = heading == "period" and found.size == cells.size and found.min() != found.max()
  is_empty = heading == "" and cells.all(cell => cell == "")
  expect pasted.sheet.columns.size == 3
    or pasted.notes.has(labels_note(heading))
    or are_dates
    or is_empty
}

test "numbers under an empty heading are labels just if they never fall, or never rise" (
  steps: List<u8>,
  is_backward: Bool,
) {
  var numbers = [0.5, 3.0].list()
  for step in steps[..min(steps.size, grid.max_rows - 3)] {
    numbers.push(numbers[numbers.size - 1] + F64(step % 3))
  }

  if is_backward { numbers.reverse() }
  cells = numbers.map(number => "{number}")
  pasted = read(with_first("", cells))
  expect pasted.sheet.labels == cells and pasted.notes.has(labels_note(""))
  expect values(read(with_first("Oil", cells)))[0] == numbers
  expect values(read(with_first("", cells + cells[..1])))[0] == numbers + numbers[..1]
}

test "years, and months such as 199001, get the same answer under any heading as under date" (
  start: u8,
  slips: List<Slip>,
  is_backward: Bool,
) {
  (frequency, form) = each((Frequency.month, 4), (Frequency.year, 13))
  var labels = with_slips(run_of(24, start, frequency, form), slips, _ => "")
  if is_backward { labels.reverse() }
  (heading, footer) = (each("obs", ""), each("", "\nSource: BEA", "\nTotal 1999,5,5"))
  expect outcome_of(with_first(heading, labels) + footer) == outcome_of(dated(labels) + footer)
}

test "years with a hole don't become a series, whatever they're headed" {
  years = List.filled_by(20, row => "{1940 + row + if row < 5 { 0 } else { 1 }}")
  (labels, fault) = each(
    (years, "Line 7 has “1946” after “1944”."),
    (years.reversed(), "Line 17 has “1944” after “1946”."),
  )

  expect complaint(dated(labels).replace("date", each("Jahr", "yr"))).starts_with(fault)
}

test "numbers of six digits are a series unless they mostly go by one month" {
  (monthly, quarterly) = (run_of(6, 9, :month, 4), run_of(4, 20, :quarter, 4))
  expect values(read(with_first("obs", monthly[..5] + quarterly))).size == 3
  expect complaint(with_first("obs", monthly + quarterly[..3])).starts_with("Line 8 has “199109”")
}

test "dates with brackets or spaces aren't amounts, and neither they nor row numbers get a note" {
  labels = each(
    List.filled_by(12, row => "{1990 + row / 4}({row % 4 + 1})"),
    List.filled_by(12, row => "{1990 + row / 4} {row % 4 + 1}"),
    List.filled_by(12, row => "01 {(row + 1).zero_pad(2)} 1990"),
    List.filled_by(12, row => "{row}"),
  )

  heading = each("obs", "")
  pasted = read(with_first(heading, labels))
  expect pasted.sheet.labels == labels and not pasted.notes.has(labels_note(heading))
}

test "amounts aren't taken for labels whose heading was left out" {
  expect complaint("Oil,B\n$807,39,\n$249,239,").starts_with("Line 2 has “$807” for Oil")
}

test "a date in two columns gets just the answer that it would in one" (
  start: u8,
  slips: List<Slip>,
  is_backward: Bool,
) {
  (heading, form) = (each("year,quarter", "YEAR,Quarter", "year,month", "Year,MONTH"), each(0..4))
  is_quarterly = heading.lower_ascii().ends_with("quarter")
  var rows =
    with_slips(List.filled_by(20, row => (Int(start) + row, "{row}")), slips, row => (row.0, ""))
  if is_backward { rows.reverse() }
  var joined = "date,a,b", split = "{heading},a,b"
  for (period, value) in rows {
    if is_quarterly {
      (year, quarter) = (1990 + period / 4, period % 4 + 1)
      joined += "\n{year} Q{quarter},{value},7"
      split += "\n{year},{["", "Q", "q", "0"][form]}{quarter},{value},7"
    } else {
      (year, month, name) = (1990 + period / 12, period % 12 + 1, month_names[period % 12])
      written: List<Text> = ["{month}", month.zero_pad(2), name, "{name.first_bytes(3)}."]
      joined += "\n{year}-{month.zero_pad(2)},{value},7"
      split += "\n{year},{written[form]},{value},7"
    }
  }

  expect outcome_of(split) == outcome_of(joined)
}

test "anything else in those two columns is refused, with its line" (place: u8) {
  (heading, per_year, wrong) = each(
    ("quarter", 4, ["0", "5", "Q0", "Q5", "-1", "1.5", "QQ1", "Q", "Jan", "IV", "NA", ""]),
    ("month", 12, ["0", "13", "Q1", "M1", "-1", "1.5", "Ja", "Jan 1", "Mai", "x", "NA", ""]),
  )

  at = Int(place) % 24
  for odd in wrong.map(it => "1990,{it}") + ["90,1", "199001,1", "1990a,1", "Total,1", ",1"] {
    var lines = List.filled_by(24, row => "{1990 + row / per_year},{row % per_year + 1},{row},7")
    lines[at] = "{odd},0,7"
    message = complaint("year,{heading},a,b\n{lines.join("\n")}")
    expect message.starts_with("Line {at + 2} has ") and message.contains("” for the ")
  }
}

test "incomplete rows are dropped from the ends before those columns are read" {
  pasted = read("year,quarter,a,b\n1989,Annual,,1\n1990,1,1,2\n1990,2,3,4\nSource: BEA")
  expect pasted.sheet.labels == ["1990 Q1", "1990 Q2"]
    and values(pasted) == [[1.0, 3.0], [2.0, 4.0]]
}

test "neither column counts as a series, toward the fewest or the most" {
  expect complaint("year,quarter,a\n1990,1,5").starts_with("It takes at least two series")
  expect read("year,month{",a".repeat(24)}\n1990,1{",5".repeat(24)}").sheet.columns.size == 24
}

test "a quarter or a month anywhere else is still a series" {
  heading = each("date,quarter,a", "year,a,month", "year,quarterly,a")
  expect values(read("{heading}\n1990,1,2\n1991,3,4")) == [[1.0, 3.0], [2.0, 4.0]]
}
