// Responses that are too small for the whole numbers that their series is shown in.
import test_tabs { css }
import ./testing/labels { months, quarters }
import ./testing/page { open_with, tiles, x_of }
import ./testing/tables { a_and_b }

with test_tabs

test "a response that would round to nothing gets one true decimal, as does its margin" {
  tab = open_with(a_and_b(quarters))
  for (period, figures) in [(7, "−0.4 ±1.8"), (8, "+0.4 ±1.2")] {
    tab.point_at(css("[data-series='0'] .chart"), x_of(period, 16), 40.0)
    expect tab.texts(css("[data-series='0'] .readout > *"))[..2] == ["quarter {period}", figures]
  }

  expect tiles(tab, 0)[2].starts_with("flat −0.1 | ±1.2 |")
  expect tiles(tab, 1)[2].starts_with("flat −0.1 | ±0.8 |")
  expect tiles(tab, 0)[1].starts_with("falls −6 | ±12 |")
}

test "a bare 0 is only for exactly zero" {
  tab = open_with(a_and_b(months))
  expect tiles(tab, 0)[2].starts_with("flat 0.0 | ±0.0 |")
  tab.click("Shock B")
  expect tiles(tab, 0)[0].starts_with("exactly 0 | ±0 |")
}
