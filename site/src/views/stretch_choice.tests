// Choosing a stretch, and what the page then shows. The figures are the owner's.
import csv
import random
import test_tabs { BrowserTab, css, open_tab, wait }
import ../display/wording
import ../testing/labels { counting_from, quarters, short_month }
import ../testing/numbers
import ../testing/page {
  curves, fitted, number, open_with, paste_series, skip, skipped, tiles, x_of,
}
import ../testing/tables { a_and_b, labeled, with_wild_value }

with test_tabs

fn conclusions(tab: BrowserTab, series: Int) -> List<Text> {
  tab.click("Responses")
  tiles(tab, series)
}

// The first series' latest value, and its two forecasts.
fn outlook(tab: BrowserTab) -> List<Text> {
  tab.click("Forecasts")
  tab.texts(css("[data-series='0'] dd"))
}

// The first and last period of each piece of the first series' fitted line, in a chart that ends
// with the period `last`. For a sample, period 0 is 2016 Q1.
fn fitted_pieces(tab: BrowserTab, last: Int = 47) -> List<(Int, Int)> {
  path = tab.attribute(css("[data-series='0'] .fitted"), "d") else panic("a path has steps")
  path.split('M').list()[1..].map(piece => {
    periods = piece.split('L').list().map(point => period_at(number(point.cut(' ').0), last))
    (periods[0], periods[periods.size - 1])
  })
}

fn period_at(x: F64, last: Int) -> Int {
  List.filled_by(last + 1, period => x_of(period, last)).find_where(it => (it - x).abs() < 0.1)
    else panic("it's at a period")
}

fn download(tab: BrowserTab) -> Text {
  tab.click("All shocks")
  tab.click("Download the curves")
  tab.downloads().last()?.text() else panic("there's a file")
}

test "skipping 2020 changes the conclusions and the forecasts, until it's cleared" {
  tab = open_tab("/")
  before = download(tab)
  expect fitted(tab) == "158 rows are fitted." and tab.is_disabled("Clear the stretch")
  skip(tab, "2020 Q1", "2020 Q4")
  expect fitted(tab) == "152 rows are fitted."
  expect conclusions(tab, 0)[1].starts_with("rises +0.082 | ±0.083 |")
  expect conclusions(tab, 0)[2].starts_with("rises +0.093 | ±0.115 |")
  expect conclusions(tab, 1)[1].starts_with("falls −0.046 | ±0.048 | may be noise |")
  expect outlook(tab) == ["−0.69", "−0.54", "−0.25"]

  // The gap is from 2020 Q1 to 2021 Q2.
  expect fitted_pieces(tab) == [(0, 15), (22, 39)]

  tab.click("Data and fit")
  tab.click("Clear the stretch")
  expect tab.value("First row to skip") == "" and tab.value("Last row to skip") == ""
  expect conclusions(tab, 0)[1].starts_with("rises +0.071 | ±0.079 |") and download(tab) == before
}

test "the headline, the pointer and the download follow the stretch" {
  tab = open_tab("/")
  skip(tab, "2020 Q1", "2020 Q4")
  tab.type("Margins at", "68%")
  tab.click("Responses")
  expect tab.texts(css(".headline h2"))
    == ["3 of 15 conclusions reverse when two neighbors swap, 2 clearly"]
  tab.point_at(css("[data-series='0'] .chart"), x_of(1, 16), 40.0)
  expect tab.texts(css("[data-series='0'] .readout > *"))[..2] == ["quarter 1", "+0.054 ±0.042"]

  cells = csv.rows(download(tab), ',').filter(cells => cells[0] == "Policy rate")[1]
  expect [cells[2], cells[7]].map(cell => number(cell).to_fixed(4)) == ["0.0538", "0.0424"]
}

test "more lags and a growth rate cost more rows" {
  tab = open_tab("/")
  skip(tab, "2020 Q1", "2020 Q4")
  tab.type("Lags", "Look back 4 quarters")
  tab.type("Use Currency", "Its % growth")
  expect fitted(tab) == "146 rows are fitted."
  expect conclusions(tab, 0)[1].starts_with("rises +0.081 | ±0.091 |")
  expect conclusions(tab, 1)[2].starts_with("rises +0.010 | ±0.067 | may be noise | reverses")
  tab.click("Forecasts")
  expect fitted_pieces(tab) == [(0, 15), (25, 39)]
}

test "in a short table with a change, one skipped row costs four, and a skipped year is too much" {
  tab = open_with(a_and_b(quarters[..24]))
  skip(tab, "1992 Q1", "1992 Q1")
  tab.type("Use A", "Its change")
  expect fitted(tab) == "17 rows are fitted."
  expect outlook(tab) == ["−552", "−28", "119"] and tab.count(css(".caution")) == 0
  expect tab.texts(css("[data-series='1'] dd")) == ["297", "347", "431"]
  expect tab.texts(css("[data-series='0'] .period-tick")) == ["1990 Q4", "1993 Q2", "1995 Q4"]

  // The gap is the four quarters of 1992.
  expect fitted_pieces(tab, last: 28) == [(0, 4), (9, 20)]

  skip(tab, "1992 Q1", "1992 Q4")
  tab.click("Responses")
  expect tab.texts(css(".refusal h2")) == ["Too little data: 14 rows to fit, and 15 are needed"]
  expect tab.is_visible("Use 1 lag")
}

test "forecasts start from the latest rows, even if they're skipped" {
  tab = open_tab("/")
  skip(tab, "2020 Q1", "2025 Q4")
  expect fitted(tab) == "134 rows are fitted."
  expect conclusions(tab, 0)[1].starts_with("rises +0.077 | ±0.089 |")
  expect tab.texts(css(".headline h2"))[0].starts_with("2 of 15 conclusions reverse")
  expect outlook(tab) == ["−0.69", "−0.84", "−0.43"] and fitted_pieces(tab) == [(0, 15)]

  skip(tab, "2010 Q1", "2025 Q4")
  expect outlook(tab)[0] == "−0.69" and fitted_pieces(tab).is_empty()
}

test "a stretch can begin the table, and one end takes the other along" {
  tab = open_tab("/")
  skip(tab, "1986 Q1", "1999 Q4")
  expect fitted(tab) == "102 rows are fitted."
  expect conclusions(tab, 0)[1].starts_with("rises +0.080 | ±0.105 |")
  expect outlook(tab)[1..] == ["−0.68", "−0.59"] and fitted_pieces(tab) == [(0, 39)]

  tab.click("Data and fit")
  tab.type("First row to skip", "2005 Q2")
  expect tab.value("First row to skip") == "77" and tab.value("Last row to skip") == "77"
  expect skipped(tab) == ["2005 Q2"] and fitted(tab) == "155 rows are fitted."
}

test "a wild number has no effect once its row is skipped, even through a change" {
  tab = open_with(with_wild_value(50000.0))
  expect conclusions(tab, 0)[0].starts_with("rises +4,599 | ±492 |")

  files = [50000.0, 666.0].map(value => {
    paste_series(tab, with_wild_value(value))
    skip(tab, "2005 Q2", "2005 Q2")
    expect fitted(tab) == "115 rows are fitted."
    expect conclusions(tab, 0)[0].starts_with("rises +287 | ±31 |")
    expect conclusions(tab, 1)[0].starts_with("rises +12 | ±46 |")
    as_given = download(tab)

    tab.click("Data and fit")
    tab.type("Use A", "Its change")
    expect fitted(tab) == "113 rows are fitted."
    expect conclusions(tab, 0)[0].starts_with("rises +339 | ±37 |")
    expect conclusions(tab, 0)[1].starts_with("falls −38 | ±9 |")
    (curves(tab), as_given, download(tab))
  })

  expect files[0] == files[1]
}

test "every tab names the stretch, even if the data is refused" {
  tab = open_tab("/")
  tab.type("Data", each("Monetary policy", "A duplicated series"))
  skip(tab, "2020 Q1", "2020 Q4")
  for name in ["Responses", "All shocks", "Forecasts", "Data and fit"] {
    tab.click(name)
    expect skipped(tab) == ["2020 Q1 to 2020 Q4"]
  }
}

test "rows that have the same label are told apart by their numbers" {
  tab = open_tab("/")
  labels = List.filled_by(24, row => "{2000 + row / 4}")
  paste_series(tab, labeled("date,GDP,Prices,Rate", labels, numbers.small_economy))
  skip(tab, "2005 (row 22)", "2005 (row 24)")
  expect skipped(tab) == ["2005 (row 22) to 2005 (row 24)"] and fitted(tab) == "19 rows are fitted."
}

// The tests below type rows into the ends, a key at a time and with no list open.
const first_end = "First row to skip"
const last_end = "Last row to skip"

// Asking for a box moves the test to Chromium, whose selects answer to keys by themselves.
fn open_settings(browser: Str = "tab") -> BrowserTab {
  tab = open_tab("/", browser: browser)
  _ = tab.bounding_box(css("h1"))
  tab.click("Data and fit")
  tab
}

fn press_keys(tab: BrowserTab, text: Str) {
  for letter in text.chars {
    tab.press(if letter == ' ' { "space" } else { "{letter}" })
  }
}

test "typing the last row moves the first only if it comes before it" {
  (from, to, typed, stretch, fitted) = each(
    ("2020 Q1", "2025 Q4", "2020 Q4", "2020 Q1 to 2020 Q4", 152),
    ("2008 Q3", "2010 Q4", "2009 Q2", "2008 Q3 to 2009 Q2", 152),
    ("2020 Q1", "2020 Q4", "2010 Q2", "2010 Q2", 155),
    ("", "", "2020 Q1", "2020 Q1", 155),
  )

  tab = open_settings()
  if from != "" {
    tab.type(first_end, from)
    tab.type(last_end, to)
  }

  tab.press_in(first_end, "tab")
  expect tab.is_focused(last_end)
  press_keys(tab, typed)
  expect skipped(tab) == [stretch] and tab.is_visible("{fitted} rows are fitted.")
}

test "any rows that are typed, one after another, end just as if they were picked" {
  set_time_limit(120s)
  labels = each(
    quarters,
    List.filled_by(120, row => "{short_month(row)} {1995 + row / 12}"),
    counting_from(1, 120),
    List.filled_by(120, row => "{1990 + row / 4}"),
  )

  names = wording.row_names(labels)
  (typed, picked) = (open_settings(), open_settings("other"))
  for tab in [typed, picked] { paste_series(tab, a_and_b(labels)) }

  // As numbers, 12 begins 120, and 11 repeats a key.
  var rng = random.new(1)
  for row in [118, 11, 10] + List.filled_by(7, _ => rng.below(120)) {
    end = if rng.below(2) == 0 { first_end } else { last_end }
    picked.type(end, names[row])
    typed.focus(end)
    press_keys(typed, names[row])
    expect skipped(typed) == skipped(picked) and typed.value(end) == "{row}"
    expect typed.stored(:local, "desk") == picked.stored(:local, "desk")
    wait(2s)
  }
}

fn open_with_2020_on() -> BrowserTab {
  tab = open_settings()
  tab.type(first_end, "2020 Q1")
  tab.type(last_end, "2025 Q4")
  tab.focus(last_end)
  tab
}

test "a year goes to its first row, and text that's no row changes nothing" {
  (typed, stretch) = each(
    ("2022", "2020 Q1 to 2022 Q1"),
    ("2022 q3 ", "2020 Q1 to 2022 Q3"),
    ("2030", "2020 Q1 to 2025 Q4"),
  )

  tab = open_with_2020_on()
  press_keys(tab, typed)
  expect skipped(tab) == [stretch]
}

test "a row can be typed slowly" {
  tab = open_with_2020_on()
  for letter in "2020 Q4".chars {
    press_keys(tab, "{letter}")
    wait(2s)
  }

  expect skipped(tab) == ["2020 Q1 to 2020 Q4"]
}

test "an arrow key or leaving the select ends a name at once" {
  tab = open_with_2020_on()
  press_keys(tab, "2010 Q2")
  tab.press("up")
  press_keys(tab, "2012 Q1")
  expect skipped(tab) == ["2010 Q1 to 2012 Q1"]

  tab.press("shift+tab")
  press_keys(tab, "2011 Q1")
  tab.press("tab")
  press_keys(tab, "2013 Q1")
  expect skipped(tab) == ["2011 Q1 to 2013 Q1"]
}

test "typing doesn't undo another tab's change that this one missed" {
  tab = open_with_2020_on()
  text = tab.stored(:local, "desk") else panic("the board was saved")
  tab.store(:local, "desk", text.replace(`"first":136`, `"first":132`), is_heard: false)
  press_keys(tab, "2020 Q4")
  expect skipped(tab) == ["2019 Q1 to 2020 Q4"]
}

test "typing keeps the choices that couldn't be saved" {
  tab = open_settings()
  tab.set_storage_full(true)
  tab.type(first_end, "2020 Q1")
  tab.focus(last_end)
  press_keys(tab, "2020 Q4")
  expect skipped(tab) == ["2020 Q1 to 2020 Q4"]
}
