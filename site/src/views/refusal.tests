import test_tabs { BrowserTab, css, open_tab }
import ../testing/labels { quarters }
import ../testing/numbers
import ../testing/page { curves, fitted, open_with, order, skip }
import ../testing/tables { csv_of, series_a, series_b, table_of, written, written_to }

with test_tabs

test "too little data gets an explanation and no curves, until there are fewer lags" {
  tab = open_tab("/")
  expect tab.count(css(".caution")) == 0
  tab.type("Data", "Too little data")
  for name in ["All shocks", "Forecasts", "Responses"] {
    tab.click(name)
    expect tab.texts(css(".refusal h2")) == ["Too little data: 20 rows, and 23 are needed"]
    expect tab.count(css(".curve")) == 0 and tab.count(css(".mark")) == 0
  }

  expect tab.has_text(css(".refusal"), "With 5 series and 2 lags, each equation has 11 weights")
  tab.click("Use 1 lag")
  expect curves(tab).size == 5
}

test "a fit that only just has enough data comes with a caution" {
  tab = open_tab("/")
  tab.type("Data", "Too little data")
  tab.click("See the data")
  tab.type("Use Currency", "Left out")
  tab.click("Responses")
  expect tab.texts(css(".refusal h2")) == ["Too little data: 20 rows, and 21 are needed"]

  tab.click("See the data")
  tab.type("Use Inflation", "Left out")
  tab.click("Responses")
  expect tab.count(css(".caution"), showing: "fewer than three rows") == 1
  expect tab.texts(css(".caution")).all(caution => caution.contains("margins may be too narrow"))
}

test "a duplicated series gets an explanation and no curves in any order, until it's left out" {
  tab = open_tab("/")
  usual = curves(tab)
  tab.type("Data", "A duplicated series")
  for seam in [5, 4, 3, 2, 1] {
    tab.click(css(".seam:nth-child({seam}) button"))
    expect tab.texts(css(".refusal h2")) == ["Rate in basis points duplicates Policy rate"]
    expect tab.count(css(".curve")) == 0 and tab.count(css(".count")) == 0
  }

  expect tab.is_visible("Leave out Policy rate")
  tab.click("Leave out Rate in basis points")
  expect order(tab).size == 5 and curves(tab) == usual
}

test "a rate beside itself rounded gets an explanation and no curves, until one is left out" {
  rate = numbers.noise(4, 160).map(surprise => (4.0 + 0.8 * surprise).round_to(2))
  columns = [written(numbers.noise(5, 160)), written(rate), written_to(1, rate)]
  tab = open_with(table_of("GDP,Rate,Headline", columns))
  expect tab.texts(css(".refusal h2")) == ["Headline is a rounded copy of Rate"]
  expect tab.count(css(".curve")) == 0 and tab.is_visible("Leave out Rate")

  tab.click("Leave out Headline")
  expect order(tab) == ["GDP", "Rate"] and curves(tab).size == 2
}

test "a copy gets no curves when it's taken as a change or a growth rate" {
  rate = numbers.noise(4, 160).map(surprise => (4.0 + 0.8 * surprise).round_to(2))
  (twin, use_of_a, use_of_b, title) = each(
    (
      rate.map(value => value.round_to(1)),
      "Its change",
      "Its change",
      "B (change) is a rounded copy of A (change)",
    ),
    (rate, "As given", "Its % growth", "B (% growth) duplicates A"),
    (
      rate.map(value => 25.0 * (4.0 * value).round()),
      "As given",
      "Its change",
      "B (change) repeats A",
    ),
  )

  tab = open_with(csv_of([rate, twin]))
  tab.click("See the data")
  tab.type("Use A", use_of_a)
  tab.type("Use B", use_of_b)
  tab.click("Responses")
  expect tab.count(css(".curve")) == 0 and tab.texts(css(".refusal h2")) == [title]
}

const g = numbers.running_total(1)
const log_g = written_to(4, g.map(value => value.ln()))

fn expect_log_refused(tab: BrowserTab) {
  expect tab.texts(css(".refusal h2")) == ["L is the log of G"]
  expect tab.count(css(".curve")) == 0 and tab.count(css(".mark")) == 0
}

test "a series beside its log gets an explanation and no curves, as given or as its growth" {
  (series, log) = each(
    (written(g), log_g),
    (written(g), written_to(2, g.map(value => 100.0 * value.ln()))),
    (written(g), written_to(4, g.map(value => value.log10()))),
    (written_to(1, g.map(value => value / 7.0)), written_to(6, g.map(value => (value / 7.0).ln()))),
  )

  tab = open_with(table_of("date,G,B,L", [quarters, series, written(series_b), log]))
  expect_log_refused(tab)
  expect tab.texts(css(".fixes button")) == ["Leave out L", "Leave out G", "See the data"]

  tab.click("See the data")
  tab.type("Use G", "Its % growth")
  tab.click("Responses")
  expect_log_refused(tab)
}

test "leaving the log out gives curves" {
  tab = open_with(table_of("date,G,B,L", [quarters, written(g), written(series_b), log_g]))
  tab.click("Leave out L")
  expect tab.texts(css("[data-series='0'] .reading")) == ["rises +293", "rises +314", "rises +313"]
}

test "the log is refused in any ranking and after a reload, until the series is left out" {
  // With B left out, a series' number is no longer its column's.
  columns = [quarters, written(series_b), log_g, written(g), written(numbers.draws(5))]
  tab = open_with(table_of("date,B,L,G,A", columns))
  tab.click("Data and fit")
  tab.type("Use B", "Left out")
  tab.click("Responses")
  for seam in [1, 2, 1, 2, 1, 2] {
    tab.click(css(".seam:nth-child({seam}) button"))
    expect_log_refused(tab)
  }

  tab.reload()
  expect_log_refused(tab)
  tab.click("Leave out G")
  expect order(tab) == ["L", "A"] and curves(tab).size == 2
}

test "a series beside the log of another gets curves" {
  log = written_to(4, numbers.running_total(7777).map(value => value.ln()))
  tab = open_with(table_of("date,G,L", [quarters, written(g), log]))
  expect tab.texts(css("[data-series='0'] .reading")) == ["rises +292", "rises +314", "rises +313"]
}

test "a series that keeps growing comes with a caution, until its growth rate is used" {
  (a, b) = (numbers.noise(1, 60), numbers.noise(2, 60))
  gdp = List.filled_by(60, row => 100.0 * 1.05.powi(row) + a[row])
  tab = open_with(table_of("GDP,Rate", [written(gdp), written(b)]))
  expect tab.count(css(".caution"), showing: "shocks don't die away") == 1
  expect tab.texts(css(".caution")).all(caution => caution.contains("margins may be too narrow"))

  tab.click("Data and fit")
  tab.type("Use GDP", "Its % growth")
  tab.click("Responses")
  expect tab.count(css(".caution")) == 0 and curves(tab).size == 2
}

test "each flawed series is named in place of any curves, and can be left out" {
  (a, b, c) = (numbers.noise(1, 40), numbers.noise(2, 40), numbers.noise(3, 40))
  (flawed, title) = each(
    (List.filled(40, 7.5), "D never moves"),
    (c, "D duplicates C"),
    (List.filled_by(40, row => b[row] + c[row]), "D duplicates B and C"),
    (c.map(value => (3.0 * value).round()), "D repeats C"),
    (c[36..] + c[..36], "D repeats C, 4 rows later"),
    (List.filled_by(40, row => 0.5 * F64(row)), "D has no surprises"),
    (c[..39] + [9.0], "D adds nothing to the past"),
  )

  // With A left out, a series' number is no longer its column's.
  tab = open_with(csv_of([a, b, c, flawed]))
  tab.click("Data and fit")
  tab.type("Use A", "Left out")
  for name in ["All shocks", "Forecasts", "Responses"] {
    tab.click(name)
    expect tab.texts(css(".refusal h2")) == [title]
    expect tab.count(css(".curve")) == 0 and tab.count(css(".mark")) == 0
  }

  tab.click("Leave out D")
  expect order(tab) == ["B", "C"] and curves(tab).size == 2
}

test "of several flaws, a constant comes first, then a log, a trend, and a copy in the columns" {
  (k, t) = (List.filled(120, 7.0), List.filled_by(120, row => 3.0 * F64(row + 1)))
  columns = [quarters, written(g), log_g] + [k, series_b, series_b, t].map(it => written(it))
  tab = open_with(table_of("date,G,L,K,X,Y,T", columns))
  tab.click("See the data")
  tab.type("Use Y", "Its change")
  tab.click("Responses")
  for (title, name) in [
    ("K never moves", "K"),
    ("L is the log of G", "L"),
    ("T has no surprises", "T"),
    ("Y (change) duplicates X", "Y (change)"),
  ] {
    expect tab.texts(css(".refusal h2")) == [title] and tab.count(css(".curve")) == 0
    tab.click("Leave out {name}")
  }

  expect order(tab) == ["G", "X"] and curves(tab).size == 2
}

test "a fit that explodes gets an explanation and no curves" {
  (a, b) = (numbers.noise(1, 40), numbers.noise(2, 40))
  tab = open_with(csv_of([List.filled_by(40, row => 1.4.powi(row) + a[row]), b]))
  expect tab.texts(css(".refusal h2")) == ["The fitted model explodes"]
  expect tab.count(css(".curve")) == 0
}

test "the advice on too little data is only what could work" {
  (rows, advice) = each(
    (13, "Add rows."),
    (14, "Add rows, or try fewer series and a single lag."),
    (15, "Add rows, leave a series out, or use fewer lags."),
  )

  tab = open_with(csv_of(numbers.random_economy(1, 4, rows)))
  tab.click("Data and fit")
  tab.type("Use A", "Left out")
  tab.click("Responses")
  expect tab.texts(css(".remedy")) == [advice]
  expect tab.is_visible("Use 1 lag") == (rows == 15)
}

test "a stretch that leaves too little gets an explanation, and only advice that could work" {
  (first, last, left, advice, lags) = each(
    ("1986 Q1", "2025 Q4", "0 rows", "Skip fewer rows.", 0),
    ("1986 Q1", "2025 Q1", "1 row", "Skip fewer rows.", 0),
    ("1988 Q1", "2023 Q3", "13 rows", "Skip fewer rows, or try fewer series and a single lag.", 0),
    ("1988 Q1", "2023 Q2", "14 rows", "Skip fewer rows, leave a series out, or use fewer lags.", 1),
    ("1988 Q1", "2021 Q4", "20 rows", "Skip fewer rows, leave a series out, or use fewer lags.", 1),
  )

  tab = open_tab("/")
  skip(tab, first, last)
  expect fitted(tab).starts_with(left)
  expect fitted(tab).ends_with("left to fit, but the data is refused.")
  expect tab.has_text(css(".needs"), "at least 21 rows that can be fitted")
  tab.click("Responses")
  expect tab.texts(css(".refusal h2")) == ["Too little data: {left} to fit, and 21 are needed"]
  expect tab.texts(css(".remedy")) == [advice] and tab.count(css(".curve")) == 0
  expect tab.count(css(".fixes button:not(.ghost)")) == lags
  if lags == 1 {
    tab.click("Use 1 lag")
    expect curves(tab).size == 5
  }
}

test "one more fitted row is enough, with a caution" {
  tab = open_tab("/")
  skip(tab, "1988 Q1", "2021 Q3")
  expect fitted(tab) == "21 rows are fitted."
  tab.click("Responses")
  expect curves(tab).size == 5 and tab.count(css(".caution"), showing: "fewer than three rows") == 1
}

test "skipping fewer rows isn't advised if the whole table is too short" {
  tab = open_tab("/")
  tab.type("Data", "Too little data")
  skip(tab, "2023 Q1", "2023 Q1")
  tab.click("Responses")
  expect tab.texts(css(".remedy")) == ["Add rows, leave a series out, or use fewer lags."]
}

test "a series that moves only in the stretch is refused, and the page says why" {
  marker = List.filled_by(120, row => if 50 <= row < 54 { 1.0 } else { 0.0 })
  tab = open_with(csv_of([series_a, marker]))
  expect curves(tab).size == 2
  skip(tab, "51", "54")
  tab.click("Responses")
  expect tab.texts(css(".refusal h2")) == ["B never moves"] and tab.count(css(".curve")) == 0
  expect tab.is_visible("That's judged without the skipped rows.")
}
