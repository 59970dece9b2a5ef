import test_tabs { css, open_tab }
import ../testing/page { boxed, open_with, order, skip, values_drawn }
import ../testing/tables { small_csv }

with test_tabs

test "the sheet shows the numbers, and how many rows the fit has and needs" {
  tab = open_tab("/")
  tab.click("Data and fit")
  expect tab.texts(css(".intro h2")) == ["5 series over 160 quarters"]
  tab.click("The numbers, as given")
  expect tab.texts(css(".numbers tbody tr"))[1] == "1986 Q2 1.06 1.91 3.15 2.25 99.44"

  tab.type("Lags", "Look back 4 quarters")
  tab.type("Use Currency", "Its % growth")
  expect tab.texts(css(".intro h2")) == ["5 series over 159 quarters"]
  expect tab.has_text(css(".needs"), "at least 35 rows")
  expect order(tab)[4] == "Currency (% growth)"
}

test "monthly rows are followed for 48 months" {
  tab = open_tab("/")
  tab.click("Data and fit")
  tab.type("Each row is a", "month")
  tab.click("Responses")
  expect values_drawn(tab, 0, ".yours").size == 49

  // The reference's first twelve responses of Output average 0.070.
  expect tab.texts(css("[data-series='0'] .reading"))[1] == "rises +0.070"
}

test "with one series left there's nothing to rank, and that one can't be left out" {
  tab = open_tab("/")
  tab.click("Data and fit")
  for name in ["Output", "Policy rate", "Currency", "Inflation"] {
    tab.type("Use {name}", "Left out")
  }

  expect order(tab) == ["Credit spread"]
  expect tab.count(css("[aria-label='Use Credit spread'] option[value=left_out]:disabled")) == 1

  tab.click("Responses")
  expect tab.texts(css(".refusal h2")) == ["There's nothing to rank"]
}

test "each sparkline is of its own series" {
  tab = open_with("up,down\n0,9\n5,2")
  tab.click("Data and fit")
  paths =
    [1, 2].map(row => tab.attribute(css("tr:nth-of-type({row}) .sparkline path"), "d") else "")
  expect paths[0] == "M44.0 142.1L328.0 17.9" and paths[1] == "M44.0 17.9L328.0 142.1"
}

test "skipped rows stay in the histories and the numbers, and are marked there" {
  tab = open_with(small_csv(24))
  tab.click("Data and fit")
  tab.click("The numbers, as given")
  (rows, history) = (css(".numbers tbody tr"), css("tr:first-of-type .sparkline .values"))
  (given, line) = (tab.texts(rows), tab.attribute(history, "d"))
  expect tab.count(css(".skipped, .skipped-row")) == 0

  skip(tab, "2000 Q2", "2000 Q3")
  expect tab.count(css(".sparkline .skipped")) == 3 and tab.attribute(history, "d") == line
  expect boxed(tab, "tr:first-of-type", 23) == [0.5, 2.5]
  expect tab.texts(rows)
    == given[..1] + ["2000 Q2 skipped 0.8 1.7 3.6", "2000 Q3 skipped 2.1 2.8 3"] + given[3..]
}
