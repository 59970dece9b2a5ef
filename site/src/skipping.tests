// Skipping a stretch, as the page shows it. The figures are the owner's.
import csv
import test_tabs { BrowserTab, css, open_tab }
import ./testing/labels { quarters }
import ./testing/numbers
import ./testing/page {
  curves, number, open_with, order, paste_series, skipped, tiles, values_drawn, x_of,
}
import ./testing/tables { csv_of, labeled, series_a, series_b, small_csv }

with test_tabs

fn skip(tab: BrowserTab, first: Str, last: Str) {
  tab.click("Data and fit")
  tab.type("First row to skip", first)
  tab.type("Last row to skip", last)
}

fn fitted(tab: BrowserTab) -> Text {
  tab.click("Data and fit")
  tab.texts(css(".fitted-rows b")).join("")
}

fn conclusions(tab: BrowserTab, series: Int) -> List<Text> {
  tab.click("Responses")
  tiles(tab, series)
}

// Output's latest value, and its two forecasts.
fn outlook(tab: BrowserTab) -> List<Text> {
  tab.click("Forecasts")
  tab.texts(css("[data-series='0'] dd"))
}

// The first and last period of each piece of Output's fitted line. Period 0 is 2016 Q1.
fn fitted_pieces(tab: BrowserTab) -> List<(Int, Int)> {
  path = tab.attribute(css("[data-series='0'] .fitted"), "d") else panic("a path has steps")
  path.split('M').list()[1..].map(piece => {
    periods = piece.split('L').list().map(point => period_at(number(point.cut(' ').0)))
    (periods[0], periods[periods.size - 1])
  })
}

fn period_at(x: F64) -> Int {
  List.filled_by(48, period => x_of(period, 47)).find_where(it => (it - x).abs() < 0.1)
    else panic("it's at a period")
}

fn download(tab: BrowserTab) -> Text {
  tab.click("All shocks")
  tab.click("Download the curves")
  tab.downloads().last()?.text() else panic("there's a file")
}

// The two unrelated series, in which A has this value in 2005 Q2.
fn with_value(value: F64) -> Text {
  expect series_a[61] == 666.0
  labeled("date,A,B", quarters, [series_a[..61] + [value] + series_a[62..], series_b])
}

test "skipping 2020 changes the conclusions and the forecasts, until it's cleared" {
  tab = open_tab("/")
  before = download(tab)
  expect fitted(tab) == "158 rows are fitted." and tab.is_disabled("Clear the stretch")
  skip(tab, "2020 Q1", "2020 Q4")
  expect fitted(tab) == "152 rows are fitted."
  expect conclusions(tab, 0)[1].starts_with("rises +0.082 | ±0.083 |")
  expect conclusions(tab, 0)[2].starts_with("rises +0.093 | ±0.115 |")
  expect conclusions(tab, 1)[1].starts_with("falls −0.046 | ±0.048 | may be noise |")
  expect outlook(tab) == ["−0.69", "−0.54", "−0.25"]

  // The gap is from 2020 Q1 to 2021 Q2.
  expect fitted_pieces(tab) == [(0, 15), (22, 39)]

  tab.click("Data and fit")
  tab.click("Clear the stretch")
  expect tab.value("First row to skip") == "" and tab.value("Last row to skip") == ""
  expect conclusions(tab, 0)[1].starts_with("rises +0.071 | ±0.079 |") and download(tab) == before
}

test "the headline, the pointer and the download follow the stretch" {
  tab = open_tab("/")
  skip(tab, "2020 Q1", "2020 Q4")
  tab.type("Margins at", "68%")
  tab.click("Responses")
  expect tab.texts(css(".headline h2"))
    == ["3 of 15 conclusions reverse when two neighbors swap, 2 clearly"]
  tab.point_at(css("[data-series='0'] .chart"), x_of(1, 16), 40.0)
  expect tab.texts(css("[data-series='0'] .readout > *"))[..2] == ["quarter 1", "+0.054 ±0.042"]

  cells = csv.rows(download(tab), ',').filter(cells => cells[0] == "Policy rate")[1]
  expect [cells[2], cells[7]].map(cell => number(cell).to_fixed(4)) == ["0.0538", "0.0424"]
}

test "more lags and a growth rate cost more rows" {
  tab = open_tab("/")
  skip(tab, "2020 Q1", "2020 Q4")
  tab.type("Lags", "Look back 4 quarters")
  tab.type("Use Currency", "Its % growth")
  expect fitted(tab) == "146 rows are fitted."
  expect conclusions(tab, 0)[1].starts_with("rises +0.081 | ±0.091 |")
  expect conclusions(tab, 1)[2].starts_with("rises +0.010 | ±0.067 | may be noise | reverses")
  tab.click("Forecasts")
  expect fitted_pieces(tab) == [(0, 15), (25, 39)]
}

test "forecasts start from the latest rows, even if they're skipped" {
  tab = open_tab("/")
  skip(tab, "2020 Q1", "2025 Q4")
  expect fitted(tab) == "134 rows are fitted."
  expect conclusions(tab, 0)[1].starts_with("rises +0.077 | ±0.089 |")
  expect tab.texts(css(".headline h2"))[0].starts_with("2 of 15 conclusions reverse")
  expect outlook(tab) == ["−0.69", "−0.84", "−0.43"] and fitted_pieces(tab) == [(0, 15)]

  skip(tab, "2010 Q1", "2025 Q4")
  expect outlook(tab)[0] == "−0.69" and fitted_pieces(tab).is_empty()
}

test "a stretch can begin the table, and one end takes the other along" {
  tab = open_tab("/")
  skip(tab, "1986 Q1", "1999 Q4")
  expect fitted(tab) == "102 rows are fitted."
  expect conclusions(tab, 0)[1].starts_with("rises +0.080 | ±0.105 |")
  expect outlook(tab)[1..] == ["−0.68", "−0.59"] and fitted_pieces(tab) == [(0, 39)]

  tab.click("Data and fit")
  tab.type("First row to skip", "2005 Q2")
  expect tab.value("First row to skip") == "77" and tab.value("Last row to skip") == "77"
  expect skipped(tab) == ["2005 Q2"] and fitted(tab) == "155 rows are fitted."
}

test "a wild number has no effect once its row is skipped, even through a change" {
  tab = open_with(with_value(50000.0))
  expect conclusions(tab, 0)[0].starts_with("rises +4,599 | ±492 |")

  files = [50000.0, 666.0].map(value => {
    paste_series(tab, with_value(value))
    skip(tab, "2005 Q2", "2005 Q2")
    expect fitted(tab) == "115 rows are fitted."
    expect conclusions(tab, 0)[0].starts_with("rises +287 | ±31 |")
    expect conclusions(tab, 1)[0].starts_with("rises +12 | ±46 |")
    as_given = download(tab)

    tab.click("Data and fit")
    tab.type("Use A", "Its change")
    expect fitted(tab) == "113 rows are fitted."
    expect conclusions(tab, 0)[0].starts_with("rises +339 | ±37 |")
    expect conclusions(tab, 0)[1].starts_with("falls −38 | ±9 |")
    (curves(tab), as_given, download(tab))
  })

  expect files[0] == files[1]
}

test "the stretch stays with its board" {
  tab = open_with(with_value(50000.0))
  skip(tab, "2005 Q2", "2005 Q2")
  tab.type("Data", "The oil market")
  expect skipped(tab).is_empty() and fitted(tab) == "158 rows are fitted."
  tab.reload()
  tab.type("Data", "Your own series")
  expect skipped(tab) == ["2005 Q2"] and fitted(tab) == "115 rows are fitted."

  paste_series(tab, small_csv(24))
  expect skipped(tab).is_empty() and tab.value("First row to skip") == ""
  tab.click("Undo")
  expect order(tab) == ["A", "B"] and skipped(tab) == ["2005 Q2"]
  expect tab.value("First row to skip") == "61" and tab.value("Last row to skip") == "61"

  tab.type("Data", "The oil market")
  skip(tab, "2020 Q1", "2020 Q4")
  tab.click("Invent another history")
  expect skipped(tab) == ["2020 Q1 to 2020 Q4"] and fitted(tab) == "152 rows are fitted."
}

test "every tab names the stretch, even if the data is refused" {
  tab = open_tab("/")
  tab.type("Data", each("Monetary policy", "A duplicated series"))
  skip(tab, "2020 Q1", "2020 Q4")
  for name in ["Responses", "All shocks", "Forecasts", "Data and fit"] {
    tab.click(name)
    expect skipped(tab) == ["2020 Q1 to 2020 Q4"]
  }
}

// Where the box round the skipped rows begins and ends, in periods of a chart that ends with
// `last`.
fn boxed(tab: BrowserTab, chart: Str, last: Int) -> List<F64> {
  path = tab.attribute(css("{chart} .skipped"), "d") else panic("a path has steps")
  edges = [path[1..].cut(' ').0, (path.cut('H').1 else "").cut('V').0]
  edges.map(x => ((number(x) - x_of(0, last)) / (x_of(1, last) - x_of(0, last))).round_to(1))
}

test "skipped rows stay in the forecast charts, in a box" {
  (first, last, edges) = each(
    ("2020 Q1", "2020 Q4", [15.5, 19.5]),
    ("2000 Q1", "2016 Q1", [0.0, 0.5]),
    ("2025 Q4", "2025 Q4", [38.5, 39.0]),
  )

  tab = open_tab("/")
  skip(tab, first, last)
  tab.type("Use Currency", each("As given", "Its change"))
  tab.click("Forecasts")
  expect tab.count(css(".chart .skipped")) == 5 and boxed(tab, "[data-series='0']", 47) == edges
  expect numbers.are_close(values_drawn(tab, 0, ".actual")[38..], [-1.17, -0.69], tolerance: 0.015)

  skip(tab, "2000 Q1", "2015 Q4")
  tab.click("Forecasts")
  expect tab.count(css(".chart .skipped")) == 0
}

test "skipped rows stay in the histories and the numbers, and are marked there" {
  tab = open_with(small_csv(24))
  tab.click("Data and fit")
  tab.click("The numbers, as given")
  (rows, history) = (css(".numbers tbody tr"), css("tr:first-of-type .sparkline .values"))
  (given, line) = (tab.texts(rows), tab.attribute(history, "d"))
  expect tab.count(css(".skipped, .skipped-row")) == 0

  skip(tab, "2000 Q2", "2000 Q3")
  expect tab.count(css(".sparkline .skipped")) == 3 and tab.attribute(history, "d") == line
  expect boxed(tab, "tr:first-of-type", 23) == [0.5, 2.5]
  expect tab.texts(rows)
    == given[..1] + ["2000 Q2 skipped 0.8 1.7 3.6", "2000 Q3 skipped 2.1 2.8 3"] + given[3..]
}

test "a stretch that leaves too little gets an explanation, and only advice that could work" {
  (first, last, left, advice, lags) = each(
    ("1986 Q1", "2025 Q4", "0 rows", "Skip fewer rows.", 0),
    ("1986 Q1", "2025 Q1", "1 row", "Skip fewer rows.", 0),
    ("1988 Q1", "2023 Q3", "13 rows", "Skip fewer rows, or try fewer series and a single lag.", 0),
    ("1988 Q1", "2023 Q2", "14 rows", "Skip fewer rows, leave a series out, or use fewer lags.", 1),
    ("1988 Q1", "2021 Q4", "20 rows", "Skip fewer rows, leave a series out, or use fewer lags.", 1),
  )

  tab = open_tab("/")
  skip(tab, first, last)
  expect fitted(tab).starts_with(left)
  expect fitted(tab).ends_with("left to fit, but the data is refused.")
  expect tab.has_text(css(".needs"), "at least 21 rows that can be fitted")
  tab.click("Responses")
  expect tab.texts(css(".refusal h2")) == ["Too little data: {left} to fit, and 21 are needed"]
  expect tab.texts(css(".remedy")) == [advice] and tab.count(css(".curve")) == 0
  expect tab.count(css(".fixes button:not(.ghost)")) == lags
  if lags == 1 {
    tab.click("Use 1 lag")
    expect curves(tab).size == 5
  }
}

test "one more fitted row is enough, with a caution" {
  tab = open_tab("/")
  skip(tab, "1988 Q1", "2021 Q3")
  expect fitted(tab) == "21 rows are fitted."
  tab.click("Responses")
  expect curves(tab).size == 5 and tab.count(css(".caution"), showing: "fewer than three rows") == 1
}

test "skipping fewer rows isn't advised if the whole table is too short" {
  tab = open_tab("/")
  tab.type("Data", "Too little data")
  skip(tab, "2023 Q1", "2023 Q1")
  tab.click("Responses")
  expect tab.texts(css(".remedy")) == ["Add rows, leave a series out, or use fewer lags."]
}

test "a series that moves only in the stretch is refused, and the page says why" {
  marker = List.filled_by(120, row => if 50 <= row < 54 { 1.0 } else { 0.0 })
  tab = open_with(csv_of([series_a, marker]))
  expect curves(tab).size == 2
  skip(tab, "51", "54")
  tab.click("Responses")
  expect tab.texts(css(".refusal h2")) == ["B never moves"] and tab.count(css(".curve")) == 0
  expect tab.is_visible("That's judged without the skipped rows.")
}

test "rows that have the same label are told apart by their numbers" {
  tab = open_tab("/")
  labels = List.filled_by(24, row => "{2000 + row / 4}")
  paste_series(tab, labeled("date,GDP,Prices,Rate", labels, numbers.small_economy))
  skip(tab, "2005 (row 22)", "2005 (row 24)")
  expect skipped(tab) == ["2005 (row 22) to 2005 (row 24)"] and fitted(tab) == "19 rows are fitted."
}

test "two tabs each move an end, and neither undoes the other's" {
  (first, second) = (open_tab("/"), open_tab("/"))
  second.click("Forecasts")
  skip(first, "2020 Q1", "2025 Q4")
  expect second.texts(css("[data-series='0'] dd")) == ["−0.69", "−0.84", "−0.43"]
  second.click("Data and fit")
  second.type("Last row to skip", "2020 Q4")
  expect skipped(first) == ["2020 Q1 to 2020 Q4"]

  first.click("Forecasts")
  paste_series(second, small_csv(24))
  expect skipped(first).is_empty() and first.count(css(".panel")) == 3
}

test "a saved stretch that's beyond its table gives way to the first sample" {
  tab = open_with(small_csv(24))
  skip(tab, "2005 Q4", "2005 Q4")
  text = tab.stored(:local, "desk") else panic("the board was saved")
  tab.store(:local, "desk", text.replace(`"last":23`, `"last":24`))
  tab.reload()
  expect order(tab)[0] == "Output" and skipped(tab).is_empty()
}
