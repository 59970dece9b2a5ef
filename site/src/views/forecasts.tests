// The expected figures come from a separate program, which solved the same data in exact fractions.
import test_tabs { BrowserTab, css, open_tab }
import ../testing/numbers
import ../testing/page { boxed, order, skip, values_drawn }

with test_tabs

fn everything_shown(tab: BrowserTab) -> List<Text?> {
  var shown: List<Text?> = [tab.texts(css(".panel")).join("|")]
  for series in 0..5 {
    for line in ["fitted", "ahead"] {
      shown.push(tab.attribute(css(".panel[data-series='{series}'] .{line}"), "d"))
    }
  }

  shown
}

test "the forecasts match the reference" {
  tab = open_tab("/")
  tab.click("Forecasts")
  expect tab.texts(css("[data-series='0'] dd")) == ["−0.69", "−0.57", "−0.36"]
  expect tab.texts(css("[data-series='2'] dd")) == ["4.52", "4.08", "3.69"]
  expect tab.texts(css("[data-series='2'] .surprise")) == ["typical surprise ±0.38"]
  expect tab.texts(css("[data-series='0'] .period-tick")) == ["2016 Q1", "2020 Q4", "2025 Q4"]

  ahead = [-0.69, -0.632, -0.611, -0.599, -0.574, -0.539, -0.494, -0.435, -0.364]
  expect numbers.are_close(values_drawn(tab, 0, ".ahead"), ahead, tolerance: 0.015)
  expect numbers.are_close(values_drawn(tab, 0, ".actual")[38..], [-1.17, -0.69], tolerance: 0.015)
  expect numbers.are_close(values_drawn(tab, 0, ".fitted")[39..], [-1.37], tolerance: 0.015)
}

test "the dates stay with their rows when a change costs the first one" {
  tab = open_tab("/")
  tab.click("Data and fit")
  tab.type("Use Currency", "Its change")
  tab.click("Forecasts")
  expect tab.texts(css("[data-series='0'] .period-tick")) == ["2016 Q1", "2020 Q4", "2025 Q4"]
  expect tab.texts(css("[data-series='0'] dd"))[0] == "−0.69"
}

test "reordering the cards never changes the forecasts" {
  tab = open_tab("/")
  tab.click("Forecasts")
  before = everything_shown(tab)
  for seam in [1, 2, 3, 4, 1, 2, 3, 1, 2, 1] {
    tab.click(css(".seam:nth-child({seam}) button"))
    expect everything_shown(tab) == before
  }

  expect order(tab) == ["Currency", "Credit spread", "Policy rate", "Inflation", "Output"]
}

test "skipped rows stay in the forecast charts, in a box" {
  (first, last, edges) = each(
    ("2020 Q1", "2020 Q4", [15.5, 19.5]),
    ("2000 Q1", "2016 Q1", [0.0, 0.5]),
    ("2025 Q4", "2025 Q4", [38.5, 39.0]),
  )

  tab = open_tab("/")
  skip(tab, first, last)
  tab.type("Use Currency", each("As given", "Its change"))
  tab.click("Forecasts")
  expect tab.count(css(".chart .skipped")) == 5 and boxed(tab, "[data-series='0']", 47) == edges
  expect numbers.are_close(values_drawn(tab, 0, ".actual")[38..], [-1.17, -0.69], tolerance: 0.015)

  skip(tab, "2000 Q1", "2015 Q4")
  tab.click("Forecasts")
  expect tab.count(css(".chart .skipped")) == 0
}
