// Pastes a series beside a log, of itself or of another.
import test_tabs { BrowserTab, css }
import ./testing/labels { quarters }
import ./testing/numbers
import ./testing/page { curves, open_with, order }
import ./testing/tables { series_b, table_of, written, written_to }

with test_tabs

const g = numbers.running_total(1)
const b = written(series_b)
const log_g = written_to(4, g.map(value => value.ln()))

fn expect_refusal(tab: BrowserTab) {
  expect tab.texts(css(".refusal h2")) == ["L is the log of G"]
  expect tab.count(css(".curve")) == 0 and tab.count(css(".mark")) == 0
}

test "a series beside its log gets an explanation and no curves, as given or as its growth" {
  (series, log) = each(
    (written(g), log_g),
    (written(g), written_to(2, g.map(value => 100.0 * value.ln()))),
    (written(g), written_to(4, g.map(value => value.log10()))),
    (written_to(1, g.map(value => value / 7.0)), written_to(6, g.map(value => (value / 7.0).ln()))),
  )

  tab = open_with(table_of("date,G,B,L", [quarters, series, b, log]))
  expect_refusal(tab)
  expect tab.texts(css(".fixes button")) == ["Leave out L", "Leave out G", "See the data"]

  tab.click("See the data")
  tab.type("Use G", "Its % growth")
  tab.click("Responses")
  expect_refusal(tab)
}

test "leaving the log out gives curves" {
  tab = open_with(table_of("date,G,B,L", [quarters, written(g), b, log_g]))
  tab.click("Leave out L")
  expect tab.texts(css("[data-series='0'] .reading")) == ["rises +293", "rises +314", "rises +313"]
}

test "the log is refused in any ranking and after a reload, until the series is left out" {
  // With B left out, a series' number is no longer its column's.
  tab = open_with(table_of("date,B,L,G,A", [
    quarters,
    b,
    log_g,
    written(g),
    written(numbers.draws(5)),
  ]))
  tab.click("Data and fit")
  tab.type("Use B", "Left out")
  tab.click("Responses")
  for seam in [1, 2, 1, 2, 1, 2] {
    tab.click(css(".seam:nth-child({seam}) button"))
    expect_refusal(tab)
  }

  tab.reload()
  expect_refusal(tab)
  tab.click("Leave out G")
  expect order(tab) == ["L", "A"] and curves(tab).size == 2
}

test "a series beside the log of another gets curves" {
  tab = open_with(table_of("date,G,L", [
    quarters,
    written(g),
    written_to(4, numbers.running_total(7777).map(value => value.ln())),
  ]))
  expect tab.texts(css("[data-series='0'] .reading")) == ["rises +292", "rises +314", "rises +313"]
}
