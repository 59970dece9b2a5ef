// Long names, and names that are nearly alike, from the paste to the cards, charts and download.
import csv
import test_tabs { BoundingBox, BrowserTab, css, open_tab }
import ./testing/labels { quarters }
import ./testing/numbers
import ./testing/page { open_with, order, paste_series, report }
import ./testing/tables { labeled, series_a }

with test_tabs

// Quarters of a series for each name, between tabs.
fn series_named(names: [Text]) -> Text {
  series = [1, 7777, 42, 20, 5, 6, 8, 9][..names.size].map(seed => numbers.draws(seed))
  labeled("date\t{names.join("\t")}", quarters, series)
}

fn is_inside(inner: BoundingBox, outer: BoundingBox) -> Bool {
  inner.y >= outer.y - 0.5 and inner.y + inner.height <= outer.y + outer.height + 0.5
}

// A test can't ask what's cut off. So each name's box has to be within its holder's, and have room
// for all its letters, each of which takes at least `letter_area` square pixels.
fn expect_whole(tab: BrowserTab, holder: Str, name: Str, letter_area: F64) {
  target = css("{holder} {name}")
  (holders, texts) = (tab.bounding_boxes(css(holder)), tab.texts(target))
  expect not tab.overflows_horizontally(target)
  for i, box in tab.bounding_boxes(target) {
    expect box.width * box.height >= letter_area * F64(texts[i].char_count())
    expect is_inside(box, holders[i])
  }
}

test "cards whose names differ only at the end show it, and still drag and swap" {
  stem = "Real Personal Consumption Expenditures"
  names: List<Text> = ["{stem}: Goods", "{stem}: Services", "{stem}: Energy"]
  tab = open_tab("/")
  tab.resize(each(1280, 390), 900)
  paste_series(tab, series_named(names))
  expect order(tab) == names
  expect_whole(tab, ".cards > li", "strong", 125.0)

  tab.drag(css(".series-card strong", text: names[2]), css(".series-card strong", text: names[0]))
  tab.click("Swap {names[0]} and {names[1]}")
  expect order(tab) == names.reversed()
}

test "a long name keeps its ending on the cards, the charts and the download" {
  stem = "Gross domestic product at market prices, chain linked volumes"
  names: List<Text> = [
    "{stem}, Germany",
    "{stem}, France",
    "Валовой внутренний продукт в постоянных ценах",
  ]

  tab = open_with(series_named(names))
  expect order(tab) == names and tab.texts(css(".panel h3")) == names
  tab.click("All shocks")
  tab.click("Download the curves")
  expect csv.rows(tab.downloads()[0].text(), ',')[0][2..5] == names
}

test "a name may have 200 letters, but not 201" {
  name = "ж".repeat(200)
  expect report(series_named(["A", name]))
    == ["2 series over 120 quarters, from 1990 Q1 to 2019 Q4: A and {name}."]
  expect report(series_named(["A", "{name}ж"]))
    == ["Column 3 has a name of 201 characters, and the most is 200. It begins “{"ж".repeat(30)}”."]
}

test "the longest names show whole at any width, and the swaps stay between their cards" {
  set_time_limit(120s)
  names: List<Text> = [
    "W".repeat(200),
    "A",
    "ЖШЩ ".repeat(49) + "ЖШЩЮ",
    "W".repeat(199) + "M",
    "B",
    "C",
    "D",
    "E",
  ]

  tab = open_tab("/")
  tab.resize(each(1280, 850, 390, 320), 900)
  paste_series(tab, series_named(names))
  expect_whole(tab, ".cards > li", "strong", 150.0)
  cards = tab.bounding_boxes(css(".cards > li"))
  for seam, button in tab.bounding_boxes(css(".seam button")) {
    between = (cards[seam].y + cards[seam].height + cards[seam + 1].y) / 2.0
    expect (button.y + button.height / 2.0 - between).abs() < 1.0
  }

  for view_name in ["Responses", "All shocks", "Forecasts", "Data and fit"] {
    tab.click(view_name)
    expect not tab.overflows_horizontally(css("html"))
    if view_name is "Responses" | "Forecasts" { expect_whole(tab, ".panel", "h3", 150.0) }
  }
}

test "pointing at a chart covers no name, and moves nothing" {
  tab = open_tab("/")
  tab.resize(each(1280, 390), 2400)
  paste_series(tab, series_named([
    "A",
    "Personal Consumption: Services",
    "Consumption ".repeat(8) + "C",
  ]))
  before = tab.bounding_boxes(css(".panel h3, .chart"))
  tab.hover(css("[data-series='0'] .chart"))
  expect tab.bounding_boxes(css(".panel h3, .chart")) == before
  for figure in tab.bounding_boxes(css(".readout > *")) {
    expect not tab.bounding_boxes(css(".panel h3")).any(name => name.overlaps(figure))
  }
}

test "long names leave room for a table's other columns" {
  tab = open_tab("/")
  tab.resize(1280, 900)
  paste_series(tab, series_named(["W".repeat(200), "ЖШЩ ".repeat(49) + "Ю"]))
  tab.click("All shocks")
  expect tab.bounding_boxes(css("th")).all(box => box.x + box.width < 1280.0)
  tab.click("Data and fit")
  tab.click("The numbers, as given")
  expect tab.bounding_boxes(css("th")).all(box => box.x + box.width < 1280.0)
}

test "a refusal that names long series fits a phone" {
  (tab, name) = (open_tab("/"), "W".repeat(200))
  tab.resize(320, 740)
  paste_series(tab, labeled("{name},B", List.filled(120, Text("7")), [series_a]))
  expect tab.is_visible("Leave out {name}")
  expect not tab.overflows_horizontally(css("html"))
}
