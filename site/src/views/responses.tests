// The expected figures come from a separate program, which solved the same data in exact fractions.
// The margins are the owner's, or else the reference's.
import test_tabs { BrowserTab, css, open_tab }
import ../testing/labels { months, quarters }
import ../testing/numbers
import ../testing/page { number, open_with, order, paste_series, tiles, values_drawn, x_of }
import ../testing/tables { a_and_b, labeled, series_a, series_b }

with test_tabs

fn readings(tab: BrowserTab, series: Int) -> List<Text> {
  tab.texts(css(".panel[data-series='{series}'] .reading"))
}

fn verdicts(tab: BrowserTab, series: Int) -> List<Text> {
  tab.texts(css(".panel[data-series='{series}'] .verdict"))
}

// Compares one of Output's curves with the reference, in periods 0, 1, 4, 8 and 16.
fn output_is(tab: BrowserTab, path: Str, expected: [F64]) -> Bool {
  values = values_drawn(tab, 0, path)
  picked = [0, 1, 4, 8, 16].map(period => values[period])
  values.size == 17 and numbers.are_close(picked, expected, tolerance: 0.0015)
}

test "the curves are those of this order and of the two swaps beside the shock" {
  tab = open_tab("/")
  expect output_is(tab, ".yours", [0.0, 0.048, 0.079, 0.07, 0.043])
  expect output_is(tab, ".slower", [0.0, 0.045, 0.069, 0.055, 0.042])
  expect output_is(tab, ".faster", [0.0, -0.086, -0.123, -0.055, 0.054])
  expect tab.texts(css(".panel[data-series='0'] .period-tick")) == ["0", "4", "8", "12", "16"]
  expect tab.texts(css(".legend li:has(.slower)")) == ["Inflation and Policy rate swapped"]
  expect tab.texts(css(".legend li:has(.faster)")) == ["Policy rate and Credit spread swapped"]
}

test "each conclusion has its figure and its verdict" {
  tab = open_tab("/")
  expect readings(tab, 0) == ["exactly 0", "rises +0.071", "rises +0.072"]
  expect verdicts(tab, 0) == ["holds", "reverses", "reverses"]
  expect readings(tab, 3) == ["falls −0.182", "falls −0.117", "falls −0.045"]
  expect verdicts(tab, 3) == ["fragile", "holds", "holds"]
  expect tab.attribute(css(".panel[data-series='3'] li:first-child"), "data-tip")
    == "It's flat (0 ±0) if Policy rate and Credit spread swap. You'd conclude the same in 60 of all 120 orders."
}

test "the band and the bars cover all 120 orders" {
  tab = open_tab("/")
  outline = values_drawn(tab, 0, ".band")
  picked = [0, 2, 16, 17, 29, 33].map(point => outline[point])
  expect numbers.are_close(picked, [0.187, 0.24, 0.054, -0.02, -0.134, 0.0], tolerance: 0.0015)

  bar = ".panel[data-series='2'] li:last-child .agreement"
  expect tab.attribute(css(bar), "aria-label") == "The same in 106 of all 120 orders"
  expect tab.attribute(css("{bar} span"), "style") == "width: 88%;"
}

test "reversals are shaded over their own periods, and counted at their own swap" {
  tab = open_tab("/")
  expect List.filled_by(5, series => tab.count(css("[data-series='{series}'] .reversed-span")))
    == [2, 0, 1, 0, 0]
  expect tab.attribute(css("[data-series='2'] .reversed-span"), "x") == "123.9"
  expect tab.texts(css(".count")) == ["3 reversed, none clearly"]
  expect tab.count(css(".seam:nth-child(3) .count")) == 1
}

test "the swap that the headline offers does what it says" {
  tab = open_tab("/")
  expect tab.texts(css(".headline h2"))
    == ["3 of 15 conclusions reverse when two neighbors swap, none clearly"]
  expect tab.texts(css(".example")) == [
    "Output rises over the second year (+0.072 ±0.111). Swap Policy rate and Credit spread, and it falls (−0.085 ±0.087). That reversal may be noise.",
  ]

  tab.click("Try that swap")
  expect order(tab) == ["Output", "Inflation", "Credit spread", "Policy rate", "Currency"]
  expect readings(tab, 0) == ["exactly 0", "falls −0.113", "falls −0.085"]
  expect output_is(tab, ".yours", [0.0, -0.086, -0.123, -0.055, 0.054])
  expect output_is(tab, ".slower", [0.0, 0.048, 0.079, 0.07, 0.043])
}

test "the slowest shock holds nothing at zero, and the fastest holds all the rest" {
  tab = open_tab("/")
  tab.click("Shock Output")
  expect tab.count(css(".chart .pin")) == 0 and tab.count(css(".curve.slower")) == 0
  expect readings(tab, 3) == ["falls −0.086", "falls −0.026", "flat −0.005"]
  expect tab.texts(css(".example"))
    == ["That leaves 13 that no swap changes, and 2 that a swap takes to or from flat."]
  expect not tab.is_visible("Try that swap")

  tab.click("Shock Currency")
  expect tab.count(css(".chart .pin")) == 4 and tab.count(css(".curve.faster")) == 0
  for series in 0..4 { expect readings(tab, series)[0] == "exactly 0" }
}

test "the headline says so when every conclusion holds" {
  tab = open_with(labeled("date,A,B", quarters, [series_a, numbers.draws(29)]))
  expect tiles(tab, 1)[0] == "flat +4 | ±43 | flat | holds"
  expect tab.texts(css(".headline h2"))
    == ["None of 6 conclusions reverses when two neighbors swap"]
  expect tab.texts(css(".example")) == ["Every one of them holds under every swap."]
}

test "pointing at one chart reads that period off them all" {
  tab = open_tab("/")
  tab.hover(css(".panel[data-series='1'] .chart"))
  expect tab.count(css(".readout")) == 5
  expect tab.texts(css(".panel[data-series='0'] .readout > *"))
    == ["quarter 7", "+0.071 ±0.115", "+0.055", "−0.076"]

  tab.hover(css("h1"))
  expect tab.count(css(".readout")) == 0
}

test "the zeros follow the cards, and not the data's columns" {
  tab = open_tab("/")
  tab.click("Swap Policy rate and Credit spread")
  tab.click("Swap Inflation and Credit spread")
  tab.click("Swap Inflation and Policy rate")
  expect tab.texts(css(".panel:has(.pin) h3")) == ["Output", "Credit spread"]
  expect List.filled_by(5, series => readings(tab, series)[0] == "exactly 0")
    == [true, false, false, true, false]
}

test "a response that would round to nothing gets one true decimal, as does its margin" {
  tab = open_with(a_and_b(quarters))
  for (period, figures) in [(7, "−0.4 ±1.8"), (8, "+0.4 ±1.2")] {
    tab.point_at(css("[data-series='0'] .chart"), x_of(period, 16), 40.0)
    expect tab.texts(css("[data-series='0'] .readout > *"))[..2] == ["quarter {period}", figures]
  }

  expect tiles(tab, 0)[2].starts_with("flat −0.1 | ±1.2 |")
  expect tiles(tab, 1)[2].starts_with("flat −0.1 | ±0.8 |")
  expect tiles(tab, 0)[1].starts_with("falls −6 | ±12 |")
}

test "a bare 0 is only for exactly zero" {
  tab = open_with(a_and_b(months))
  expect tiles(tab, 0)[2].starts_with("flat 0.0 | ±0.0 |")
  tab.click("Shock B")
  expect tiles(tab, 0)[0].starts_with("exactly 0 | ±0 |")
}

test "each conclusion has its margin at 90%, and says how it stands" {
  tab = open_tab("/")
  expect tiles(tab, 0) == [
    "exactly 0 | ±0 | assumed | holds",
    "rises +0.071 | ±0.079 | may be noise | reverses | not clearly",
    "rises +0.072 | ±0.111 | may be noise | reverses | not clearly",
  ]
  expect tiles(tab, 1)[1..]
    == ["falls −0.051 | ±0.046 | clear | holds", "falls −0.028 | ±0.059 | may be noise | holds"]
  expect tiles(tab, 2)[0] == "rises +0.351 | ±0.032 | clear | holds"
  expect tiles(tab, 4)[0] == "rises +0.74 | ±0.15 | clear | holds"

  // Only what holds and is clear is green, and nothing is solid red.
  expect tab.texts(css("[data-series='1'] li.clear .span")) == ["Year 1"]
  expect tab.count(css("[data-series='0'] li.clear")) == 0
}

test "pointing at a period gives its margin" {
  tab = open_tab("/")
  chart = css("[data-series='0'] .chart")
  tab.point_at(chart, x_of(1, 16), 40.0)
  expect tab.texts(css("[data-series='0'] .readout > *"))[..2] == ["quarter 1", "+0.048 ±0.068"]
  tab.point_at(chart, x_of(0, 16), 40.0)
  expect tab.texts(css("[data-series='0'] .readout > *"))[..2] == ["quarter 0", "0 ±0"]
}

test "the margins follow the lags, the series and their treatments" {
  tab = open_tab("/")
  tab.click("Data and fit")
  tab.type("Lags", "Look back 4 quarters")
  tab.type("Use Credit spread", "Left out")
  tab.type("Use Currency", "Its % growth")
  tab.click("Responses")
  expect tiles(tab, 3)[1].starts_with("flat −0.03 | ±0.08 | flat |")
  expect tiles(tab, 3)[2].starts_with("falls −0.10 | ±0.08 | clear |")
}

test "a year of months has the margin of its own average" {
  tab = open_tab("/")
  tab.click("Data and fit")
  tab.type("Each row is a", "month")
  tab.click("Responses")
  expect tiles(tab, 0)[1].starts_with("rises +0.070 | ±0.085 | may be noise |")
}

test "unrelated series have effects that may be noise, in any units" {
  tab = open_with(a_and_b(quarters))
  (a, b) = (tiles(tab, 0), tiles(tab, 1))
  expect a[..2] == ["rises +288 | ±31 | clear | holds", "falls −6 | ±12 | may be noise | holds"]
  expect b[0] == "rises +14 | ±45 | may be noise | fragile"

  figures = css("[data-series='1'] :is(.reading, .margin)")
  words = css("[data-series='1'] :is(.reading b, .standing, .verdict)")
  (small, said) = (tab.texts(figures), tab.texts(words))
  paste_series(tab, labeled("date,A,B", quarters, [series_a, series_b.map(value => value * 1e6)]))
  expect tiles(tab, 0) == a and tab.texts(words) == said
  for i, text in tab.texts(figures) {
    expect (last_number(text) / 1e6 - last_number(small[i])).abs() <= 0.5
  }
}

fn last_number(text: Str) -> F64 {
  (first, rest) = text.cut(' ')
  number((rest else first).replace("±", "").replace(",", ""))
}
