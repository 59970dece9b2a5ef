// Pastes a series beside a log, of itself or of another.
import test_tabs { BrowserTab, css, open_tab }
import ./testing/page { curves, order, paste_series }
import ./testing/numbers

with test_tabs

// 5,000 and a running total.
fn level(seed: Int) -> List<F64> {
  var total = 5000.0
  numbers.draws(seed).map(draw => {
    total += draw
    total
  })
}

fn written(values: [F64], places: Int) -> List<Text> { values.map(value => value.to_fixed(places)) }

const g = level(1)
const b = written(numbers.draws(7777), 0)
const log_g = written(g.map(value => value.ln()), 4)

fn open_with(names: Str, columns: [List<Text>]) -> BrowserTab {
  lines = List.filled_by(120, row => {
    "{1990 + row / 4} Q{row % 4 + 1},{columns.map(cells => cells[row]).join(",")}"
  })

  tab = open_tab("/")
  paste_series(tab, "date,{names}\n{lines.join("\n")}")
  tab
}

fn expect_refusal(tab: BrowserTab) {
  expect tab.texts(css(".refusal h2")) == ["L is the log of G"]
  expect tab.count(css(".curve")) == 0 and tab.count(css(".mark")) == 0
}

test "a series beside its log gets an explanation and no curves, as given or as its growth" {
  (series, log) = each(
    (written(g, 0), log_g),
    (written(g, 0), written(g.map(value => 100.0 * value.ln()), 2)),
    (written(g, 0), written(g.map(value => value.log10()), 4)),
    (written(g.map(value => value / 7.0), 1), written(g.map(value => (value / 7.0).ln()), 6)),
  )

  tab = open_with("G,B,L", [series, b, log])
  expect_refusal(tab)
  expect tab.texts(css(".fixes button")) == ["Leave out L", "Leave out G", "See the data"]

  tab.click("See the data")
  tab.type("Use G", "Its % growth")
  tab.click("Responses")
  expect_refusal(tab)
}

test "leaving the log out gives curves" {
  tab = open_with("G,B,L", [written(g, 0), b, log_g])
  tab.click("Leave out L")
  expect tab.texts(css("[data-series='0'] .reading")) == ["rises +293", "rises +314", "rises +313"]
}

test "the log is refused in any ranking and after a reload, until the series is left out" {
  // With B left out, a series' number is no longer its column's.
  tab = open_with("B,L,G,A", [b, log_g, written(g, 0), written(numbers.draws(5), 0)])
  tab.click("Data and fit")
  tab.type("Use B", "Left out")
  tab.click("Responses")
  for seam in [1, 2, 1, 2, 1, 2] {
    tab.click(css(".seam:nth-child({seam}) button"))
    expect_refusal(tab)
  }

  tab.reload()
  expect_refusal(tab)
  tab.click("Leave out G")
  expect order(tab) == ["L", "A"] and curves(tab).size == 2
}

test "a series beside the log of another gets curves" {
  tab = open_with("G,L", [written(g, 0), written(level(7777).map(value => value.ln()), 4)])
  expect tab.texts(css("[data-series='0'] .reading")) == ["rises +292", "rises +314", "rises +313"]
}
