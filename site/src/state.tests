import json
import test_tabs { BrowserTab, css, open_tab }
import ./rules/pasting
import ./testing/labels { counting_from }
import ./testing/page {
  curves, fitted, open_saved, open_with, order, paste_series, skip, skipped, tiles,
}
import ./testing/tables { series_a, series_b, small_csv, with_wild_value }

with test_tabs

test "the data, the order and the shock are all there after a reload" {
  tab = open_with(small_csv(24))
  tab.click("Swap GDP and Prices")
  tab.click("Shock Rate")
  before = curves(tab)
  tab.reload()
  expect order(tab) == ["Prices", "GDP", "Rate"] and curves(tab) == before
}

test "series that were replaced can be had back" {
  tab = open_with(small_csv(24))
  expect not tab.is_visible("Undo")
  tab.click("Swap GDP and Prices")
  paste_series(tab, "a,b\n1,2")
  expect order(tab) == ["a", "b"]
  tab.click("Undo")
  expect order(tab) == ["Prices", "GDP", "Rate"]
}

test "series that were set aside for a sample can be had back too, even after a reload" {
  tab = open_with(small_csv(24))
  tab.type("Data", "The oil market")
  tab.click("Invent another history")
  tab.reload()
  paste_series(tab, "a,b\n1,2")
  tab.click("Undo")
  expect order(tab) == ["GDP", "Prices", "Rate"]
}

test "two tabs share one board, even when one takes away the other's cards" {
  (first, second) = (open_tab("/"), open_tab("/"))
  first.click("Shock Currency")
  second.click("All shocks")
  paste_series(first, small_csv(24))
  second.click("Swap Prices and Rate")
  expect order(first) == ["GDP", "Rate", "Prices"] and order(second) == order(first)
}

test "a saved board that doesn't add up gives way to the first sample" {
  tab = open_tab("/")
  tab.click("Shock Currency")
  text = tab.stored(:local, "desk") else panic("the board was saved")
  tab.store(:local, "desk", text.replace(`"shock":4`, `"shock":5`))
  tab.reload()
  expect tab.texts(css(".shocked strong")) == ["Policy rate"]
}

test "the board still works when nothing can be saved" {
  tab = open_tab("/")
  tab.set_storage_full(true)
  paste_series(tab, small_csv(24))
  tab.click("Swap GDP and Prices")
  expect order(tab) == ["Prices", "GDP", "Rate"]
}

// Pastes series as another tab would while this one is frozen, or in the back/forward cache.
fn paste_unheard(tab: BrowserTab, text: Str) {
  var theirs = Desk()
  _ = theirs.replace_own(Board.pasted(pasting.read(text).sheet))
  tab.store(:local, "desk", json.encode(theirs), is_heard: false)
}

test "a tab that missed a paste doesn't erase it by choosing a shock" {
  tab = open_with(small_csv(24))
  paste_unheard(tab, "a,b,c\n1,2,3")
  tab.click("Shock Rate")
  tab.reload()
  expect order(tab) == ["a", "b", "c"]
}

test "Undo doesn't erase what another tab has pasted since" {
  (first, second) = (open_tab("/"), open_tab("/"))
  paste_series(first, small_csv(24))
  paste_series(first, "x,y\n1,2")
  paste_series(second, "a,b\n1,2")
  first.click("Undo")
  expect order(first) == ["a", "b"] and order(second) == ["a", "b"]
  expect first.is_visible("Nothing was undone, since another tab has pasted newer series.")
}

type Control =
  | bolt
  | map_row
  | lags
  | frequency
  | skip
  | treatment
  | swap
  | sample
  | history
  | own_data

fn use_control(tab: BrowserTab, control: Control) {
  match control {
    :bolt => tab.click("Shock Rate")
    :map_row => {
      tab.click("All shocks")
      tab.click("See the responses to Rate")
    }
    :lags => tab.type("Lags", "Look back 3 quarters")
    :frequency => tab.type("Each row is a", "year")
    :skip => tab.type("Last row to skip", "2001 Q2")
    :treatment => tab.type("Use Rate", "Left out")
    :swap => tab.click("Swap Prices and Rate")
    :sample => tab.type("Data", "Taxes and spending")
    :history => tab.click("Invent another history")
    :own_data => tab.type("Data", "Your own series")
  }
}

test "whichever control is used in a tab that missed a paste, the pasted numbers are kept" {
  set_time_limit(120s)
  (control, numbers) = (each(Control.all), each("7,8", "7,8,9,10"))
  tab = open_with(small_csv(24))
  if control is :history | :own_data { tab.type("Data", "The oil market") }
  tab.click("Data and fit")
  paste_unheard(tab, numbers)
  use_control(tab, control)

  tab.reload()
  tab.type("Data", "Your own series")
  tab.click("Data and fit")
  tab.click("The numbers, as given")
  expect tab.texts(css(".numbers tbody tr")) == ["1 {numbers.replace(",", " ")}"]
}

test "a tab that missed a paste offers it back after replacing it" {
  tab = open_tab("/")
  paste_unheard(tab, "a,b\n1,2")
  paste_series(tab, small_csv(24))
  tab.click("Undo")
  expect order(tab) == ["a", "b"]
}

test "a saved board opens with its numbers, even if they couldn't be pasted that way now" {
  tab = open_saved(["2004", "2006"], ["quarter", "A"], [[4.0, 1.0], [1.5, 2.25]], [1, 0])
  expect order(tab) == ["A", "quarter"]

  tab.click("Data and fit")
  tab.click("The numbers, as given")
  expect tab.texts(css(".numbers tbody tr")) == ["2004 4 1.5", "2006 1 2.25"]
}

test "a board that was saved before there were margins opens as it was, at 90%" {
  tab = open_saved(counting_from(1, 120), ["A", "B"], [series_a, series_b], [0, 1])
  expect tab.value("Margins at") == "ninety"
  expect tiles(tab, 0)[0] == "rises +288 | ±31 | clear | holds"

  // That was before there were stretches too.
  tab.click("Data and fit")
  expect tab.is_visible("118 rows are fitted.") and tab.is_disabled("Clear the stretch")
}

test "the stretch stays with its board" {
  tab = open_with(with_wild_value(50000.0))
  skip(tab, "2005 Q2", "2005 Q2")
  tab.type("Data", "The oil market")
  expect skipped(tab).is_empty() and fitted(tab) == "158 rows are fitted."
  tab.reload()
  tab.type("Data", "Your own series")
  expect skipped(tab) == ["2005 Q2"] and fitted(tab) == "115 rows are fitted."

  paste_series(tab, small_csv(24))
  expect skipped(tab).is_empty() and tab.value("First row to skip") == ""
  tab.click("Undo")
  expect order(tab) == ["A", "B"] and skipped(tab) == ["2005 Q2"]
  expect tab.value("First row to skip") == "61" and tab.value("Last row to skip") == "61"

  tab.type("Data", "The oil market")
  skip(tab, "2020 Q1", "2020 Q4")
  tab.click("Invent another history")
  expect skipped(tab) == ["2020 Q1 to 2020 Q4"] and fitted(tab) == "152 rows are fitted."
}

test "two tabs each move an end, and neither undoes the other's" {
  (first, second) = (open_tab("/"), open_tab("/"))
  second.click("Forecasts")
  skip(first, "2020 Q1", "2025 Q4")
  expect second.texts(css("[data-series='0'] dd")) == ["−0.69", "−0.84", "−0.43"]
  second.click("Data and fit")
  second.type("Last row to skip", "2020 Q4")
  expect skipped(first) == ["2020 Q1 to 2020 Q4"]

  first.click("Forecasts")
  paste_series(second, small_csv(24))
  expect skipped(first).is_empty() and first.count(css(".panel")) == 3
}

test "a saved stretch that's beyond its table gives way to the first sample" {
  tab = open_with(small_csv(24))
  skip(tab, "2005 Q4", "2005 Q4")
  text = tab.stored(:local, "desk") else panic("the board was saved")
  tab.store(:local, "desk", text.replace(`"last":23`, `"last":24`))
  tab.reload()
  expect order(tab)[0] == "Output" and skipped(tab).is_empty()
}
