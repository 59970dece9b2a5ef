import test_tabs { css, open_tab }
import ../helpers { curves, order, paste_series }
import ../rules/helpers as numbers

with test_tabs

test "too little data gets an explanation and no curves, until there are fewer lags" {
  tab = open_tab("/")
  expect tab.count(css(".caution")) == 0
  tab.type("Data", "Too little data")
  for name in ["All shocks", "Forecasts", "Responses"] {
    tab.click(name)
    expect tab.texts(css(".refusal h2")) == ["Too little data: 20 rows, and 23 are needed"]
    expect tab.count(css(".curve")) == 0 and tab.count(css(".mark")) == 0
  }

  expect tab.has_text(css(".refusal"), "With 5 series and 2 lags, each equation has 11 weights")
  tab.click("Use 1 lag")
  expect curves(tab).size == 5
}

test "a fit that only just has enough data comes with a caution" {
  tab = open_tab("/")
  tab.type("Data", "Too little data")
  tab.click("See the data")
  tab.type("Use Currency", "Left out")
  tab.click("Responses")
  expect tab.texts(css(".refusal h2")) == ["Too little data: 20 rows, and 21 are needed"]

  tab.click("See the data")
  tab.type("Use Inflation", "Left out")
  tab.click("Responses")
  expect tab.count(css(".caution"), showing: "fewer than three rows") == 1
}

test "a duplicated series gets an explanation and no curves in any order, until it's left out" {
  tab = open_tab("/")
  usual = curves(tab)
  tab.type("Data", "A duplicated series")
  for seam in [5, 4, 3, 2, 1] {
    tab.click(css(".seam:nth-child({seam}) button"))
    expect tab.texts(css(".refusal h2")) == ["Rate in basis points duplicates Policy rate"]
    expect tab.count(css(".curve")) == 0 and tab.count(css(".count")) == 0
  }

  expect tab.is_visible("Leave out Policy rate")
  tab.click("Leave out Rate in basis points")
  expect order(tab).size == 5 and curves(tab) == usual
}

test "a rate beside itself rounded gets an explanation and no curves, until one is left out" {
  (gdp, surprises) = (numbers.noise(5, 160), numbers.noise(4, 160))
  lines = List.filled_by(160, row => {
    rate = (4.0 + 0.8 * surprises[row]).round_to(2)
    "{gdp[row]},{rate},{rate.to_fixed(1)}"
  })

  tab = open_tab("/")
  paste_series(tab, "GDP,Rate,Headline\n{lines.join("\n")}")
  expect tab.texts(css(".refusal h2")) == ["Headline is a rounded copy of Rate"]
  expect tab.count(css(".curve")) == 0 and tab.is_visible("Leave out Rate")

  tab.click("Leave out Headline")
  expect order(tab) == ["GDP", "Rate"] and curves(tab).size == 2
}

test "a series that keeps growing comes with a caution, until its growth rate is used" {
  (a, b) = (numbers.noise(1, 60), numbers.noise(2, 60))
  lines = List.filled_by(60, row => "{100.0 * 1.05.powi(row) + a[row]},{b[row]}")
  tab = open_tab("/")
  paste_series(tab, "GDP,Rate\n{lines.join("\n")}")
  expect tab.count(css(".caution"), showing: "shocks don't die away") == 1

  tab.click("Data and fit")
  tab.type("Use GDP", "Its % growth")
  tab.click("Responses")
  expect tab.count(css(".caution")) == 0 and curves(tab).size == 2
}
