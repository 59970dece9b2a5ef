import test_tabs { css, open_tab }
import ./testing/numbers
import ./testing/page { curves, open_with, order, paste_series, skipped }
import ./testing/tables { labeled, small_csv }

with test_tabs

test "the first screen has a curve for each series" {
  tab = open_tab("/")
  expect tab.texts(css(".panel h3"))
    == ["Output", "Inflation", "Policy rate", "Credit spread", "Currency"]
  expect tab.count(css(".chart .curve.yours")) == 5
}

const readme: Str = embed "../../README.md"

test "the example in README.md runs as shown" {
  pasted = (readme.cut_text("```csv\n").1 else panic("it has a table")).cut_text("```").0
  tab = open_with(pasted)
  tab.click("Shock Prices")
  before = tab.texts(css(".headline h2, .example"))
  tab.click("Try that swap")
  expect order(tab) == ["Prices", "GDP", "Rate"]

  quoted = readme.lines().filter_map(line => line.strip_prefix("> "))
  expect quoted.join(" ") == (before + tab.texts(css(".example"))).join(" ")
}

test "another history changes the curves, and keeps the order and the shock" {
  tab = open_tab("/")
  tab.click("Swap Output and Inflation")
  tab.click("Shock Currency")
  (cards, before) = (order(tab), curves(tab))
  tab.click("Invent another history")
  expect order(tab) == cards and tab.texts(css(".shocked strong")) == ["Currency"]
  expect curves(tab).size == 5 and curves(tab) != before

  paste_series(tab, small_csv(24))
  expect not tab.is_visible("Invent another history")
}

test "every tab fits a phone, even with long names" {
  tab = open_tab("/")
  tab.resize(360, 740)
  paste_series(tab, small_csv(24).replace("GDP", "Gross_domestic_product_at_constant_2017_prices"))
  for name in ["Responses", "All shocks", "Forecasts", "Data and fit"] {
    tab.click(name)
    expect not tab.overflows_horizontally(css("html"))
  }
}

test "every tab fits a phone with a stretch that has long labels and wild numbers" {
  tab = open_tab("/")
  tab.resize(360, 740)
  label = "The_last_quarter_before_the_series_were_all_revised"
  labels = List.filled_by(24, row => "{label}_{Char(u8(97 + row))}")
  paste_series(
    tab,
    labeled("when,A,B", labels, numbers.small_economy[..2]) + "\n{label},1e18,-1e18",
  )
  tab.click("Data and fit")
  tab.type("First row to skip", label)
  for name in ["Responses", "All shocks", "Forecasts", "Data and fit"] {
    tab.click(name)
    expect skipped(tab) == [label] and tab.count(css(".refusal")) == 0
    expect not tab.overflows_horizontally(css("html"))
  }
}

test "random use never breaks the page" {
  set_time_limit(120s)
  tab = open_tab("/")
  tab.run_random_steps(120)
}

test "the largest sheet can be pasted, fitted with the most lags, reordered and given a stretch" {
  set_time_limit(120s)
  columns = List.filled_by(24, column => numbers.noise(column, 2000))
  lines = List.filled_by(2000, row => columns.map(values => values[row].to_fixed(4)).join(","))
  tab = open_with(lines.join("\n"))
  tab.click("Data and fit")
  tab.type("Lags", "Look back 12 quarters")
  tab.click("Responses")
  tab.click("Swap Series 7 and Series 8")
  expect curves(tab).size == 8 and tab.is_visible("The range of all 40,320 orders")

  tab.click("Data and fit")
  tab.type("First row to skip", "1980")
  expect tab.is_visible("1,975 rows are fitted.")
  tab.click("Forecasts")
  expect tab.count(css(".chart .skipped")) == 8
}
