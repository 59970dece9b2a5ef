// Compares all that the page shows with the reference, for monthly, quarterly and yearly data.
import csv
import test_tabs { BrowserTab, css }
import ./rules/reference { Reference, averages }
import ./testing/labels { counting_from, months_from, quarters_from }
import ./testing/numbers
import ./testing/page { is_drawn, is_rounded_from, is_within_a_pixel, number, open_with, order }
import ./testing/tables { labeled }

with test_tabs

// The case's name is the page's word for one row. `horizon` is how long the curves should be.
table Case | per_year: Size | horizon: Size | lags: Size | count: Size {
  month    | 12             | 48            | 12         | 4
  quarter  | 4              | 16            | 4          | 8
  year     | 1              | 8             | 3          | 6
}

const rows = 180
const names: List<Text> = ["A", "B", "C", "D", "E", "F", "G", "H"]

// Each test shocks A, after two swaps have ranked it third.
const shock = 0

fn Case.order(self) -> List<Int> { [1, 2, 0, 3, 4, 5, 6, 7][..@count].list() }

fn Case.history(self) -> List<List<F64>> { numbers.random_economy(9, @count, rows) }

fn Case.reference(self) -> Reference { Reference(@history(), @lags) }

fn Case.labels(self) -> List<Text> {
  match self {
    :month => months_from(1840, rows)
    :quarter => quarters_from(1840, rows)
    :year => counting_from(1840, rows)
  }
}

// The page is left to tell the frequency from the dates.
fn Case.open(self, view_name: Str) -> BrowserTab {
  tab = open_with(labeled("date,{names[..@count].join(",")}", @labels(), @history()))
  tab.click("Data and fit")
  expect tab.texts(css(".intro h2")) == ["{@count} series over {rows} {@name}s"]

  tab.type("Lags", "Look back {@lags} {@name}s")
  tab.click("Swap A and B")
  tab.click("Swap A and C")
  expect order(tab) == @order().map(series => names[series])
  tab.click(view_name)
  tab
}

// The reference's responses under the swap at each seam.
fn Case.swapped(self, reference: Reference, shocked: Int) -> List<List<List<F64>>> {
  List.filled_by(@count - 1, seam => reference.responses(@swapped_order(seam), shocked, @horizon))
}

fn Case.swapped_order(self, seam: Int) -> List<Int> {
  var order = @order()
  order.swap(seam, seam + 1)
  order
}

// The standard errors in a margin, at the level that the page opens with.
const at_90 = 1.6449

fn Case.span_margins(self, reference: Reference, order: [Int], shocked: Int) -> List<List<F64>> {
  errors = reference.errors(order, shocked, 2 * @per_year, @per_year).spans
  errors.map(spans => spans.map(error => at_90 * error))
}

data Judgment {
  value: F64,
  margin: F64,
  direction: Text,
  standing: Text,
  verdict: Text,
  reversed_at: List<Int>,
  clearly_reversed_at: List<Int>,
}

// The reference's three conclusions about each series.
fn Case.judgments(self, reference: Reference, shocked: Int) -> List<List<Judgment>> {
  curves = reference.responses(@order(), shocked, @horizon)
  swapped = @swapped(reference, shocked)
  margins = @span_margins(reference, @order(), shocked)
  place = @order().find(shocked) else panic("it's ranked")
  List.filled_by(@count, series => List.filled_by(3, span => {
    value = averages(curves[series], @per_year)[span]
    direction = reference.direction(series, value)
    others = swapped.map(other => {
      reference.direction(series, averages(other[series], @per_year)[span])
    })

    reversed_at = List.filled_by(others.size, seam => seam).filter(seam => {
      "{direction} {others[seam]}" is "rises falls" | "falls rises"
    })

    verdict = if others.all(it => it == direction) {
      "holds"
    } else if reversed_at.is_empty() {
      "fragile"
    } else {
      "reverses"
    }

    margin = margins[series][span]
    standing = if span == 0 and (@order().find(series) else panic("it's ranked")) < place {
      "assumed"
    } else if direction == "flat" {
      "flat"
    } else if value.abs() > margin {
      "clear"
    } else {
      "may be noise"
    }

    clearly_reversed_at = reversed_at.filter(seam => {
      standing == "clear"
        and averages(swapped[seam][series], @per_year)[span].abs()
          > @span_margins(reference, @swapped_order(seam), shocked)[series][span]
    })

    Judgment { value, margin, direction, standing, verdict, reversed_at, clearly_reversed_at }
  }))
}

test "the forecasts are for one and two years ahead, whatever the frequency" {
  case = each(Case.all)
  (tab, reference) = (case.open("Forecasts"), case.reference())
  for series, ahead in reference.forecast(2 * case.per_year) {
    panel = ".panel[data-series='{series}']"
    latest = reference.history[series][rows - 1]
    expect tab.texts(css("{panel} dt")) == ["Latest", "In a year", "In two years"]
    for i, value in [latest, ahead[case.per_year - 1], ahead[2 * case.per_year - 1]] {
      expect is_rounded_from(tab.texts(css("{panel} dd"))[i], value)
    }

    surprise = tab.texts(css("{panel} .surprise"))[0].replace("typical surprise ±", "")
    expect is_rounded_from(surprise, reference.covariance(series, series).sqrt())

    // The chart has the last 40 rows, and then the forecast.
    (fitted, last) = (reference.fitted(series), 39 + ahead.size)
    expect is_drawn(tab, series, ".actual", reference.history[series][rows - 40..], 0, last)
    expect is_drawn(tab, series, ".fitted", fitted[fitted.size - 40..], 0, last)
    expect is_drawn(tab, series, ".ahead", [latest] + ahead, 39, last)
    expect tab.texts(css("{panel} .period-tick"))
      == [rows - 40, rows - 21, rows - 1].map(row => case.labels()[row])
  }
}

test "the curves and their margins are the reference's, for as long as the frequency asks" {
  case = each(Case.all)
  (tab, reference, last) = (case.open("Responses"), case.reference(), case.horizon)
  swapped = case.swapped(reference, shock)
  errors = reference.errors(case.order(), shock, last, case.per_year).periods
  for series, path in reference.responses(case.order(), shock, last) {
    highest = List.filled_by(path.size, period => path[period] + at_90 * errors[series][period])
    lowest = List.filled_by(path.size, period => path[period] - at_90 * errors[series][period])
    expect is_within_a_pixel(tab, series, ".margin-edge", highest + lowest.reversed())
    expect is_drawn(tab, series, ".yours", path, 0, last)
    expect is_drawn(tab, series, ".slower", swapped[1][series], 0, last)
    expect is_drawn(tab, series, ".faster", swapped[2][series], 0, last)
    expect tab.texts(css(".panel[data-series='{series}'] .period-tick"))
      == [0, 1, 2, 3, 4].map(part => "{part * last / 4}")
  }

  expect tab.has_text(css(".legend"), "for {last} {case.name}s")
}

test "the conclusions are about whole years, whatever the frequency" {
  case = each(Case.all)
  tab = case.open("Responses")
  judgments = case.judgments(case.reference(), shock)
  for series, expected in judgments {
    panel = ".panel[data-series='{series}']"
    expect tab.texts(css("{panel} .span")) == ["At once", "Year 1", "Year 2"]
    expect tab.texts(css("{panel} .verdict")) == expected.map(it => it.verdict)
    expect tab.texts(css("{panel} .standing")) == expected.map(it => it.standing)
    margins = tab.texts(css("{panel} .margin"))
    for span, text in tab.texts(css("{panel} .reading")) {
      if span == 0 and series is 1 | 2 {
        expect text == "exactly 0" and margins[span] == "±0"
      } else {
        figure = text.strip_prefix("{expected[span].direction} ") else panic("{text} is wrong")
        expect is_rounded_from(figure, expected[span].value)
        expect is_rounded_from(margins[span].replace("±", ""), expected[span].margin)
      }
    }

    expect_shading(tab, case, series, expected)
  }

  // Without a reversal in the data, the shading would go unchecked.
  expect judgments.any(about => about[1..].any(it => it.verdict == "reverses"))
}

// The red shading has to cover the periods of the reversed conclusions, and no others.
fn expect_shading(tab: BrowserTab, case: Case, series: Int, expected: [Judgment]) {
  shades = ".panel[data-series='{series}'] .reversed-span"
  edges = List.filled_by(tab.count(css(shades)), i => {
    shade = css("{shades}:nth-of-type({i + 1})")
    from = number(tab.attribute(shade, "x") else "")
    (from, from + number(tab.attribute(shade, "width") else ""))
  })

  for period in 0..=case.horizon {
    x = page.x_of(period, case.horizon)
    expect edges.any(((from, to)) => from < x < to)
      == (expected.get(period.ceil_div(case.per_year))?.verdict == "reverses")
  }
}

// Every order of the first `count` series.
fn all_orders(count: Size) -> List<List<Int>> {
  if count == 0 { return [[]] }
  all_orders(count - 1).flat_map(order => {
    List.filled_by(count, at => order[..at] + [count - 1] + order[at..])
  })
}

test "the band and the share that agree are those of every order, tried one by one" {
  // The quarterly case has too many orders for that.
  case = each(Case.month, Case.year)
  (tab, reference, last) = (case.open("Responses"), case.reference(), case.horizon)
  tried = all_orders(case.count).map(order => reference.responses(order, shock, last))
  for series, expected in case.judgments(reference, shock) {
    periods = List.filled_by(last + 1, period => tried.map(curves => curves[series][period]))
    outline = periods.filter_map(it => it.max()) + periods.filter_map(it => it.min()).reversed()
    expect is_within_a_pixel(tab, series, ".band", outline)

    for span, judgment in expected {
      agreeing = tried.count(curves => {
        reference.direction(series, averages(curves[series], case.per_year)[span])
          == judgment.direction
      })

      bar = css(".panel[data-series='{series}'] li:nth-child({span + 1}) .agreement")
      expect tab.attribute(bar, "aria-label") == "The same in {agreeing} of all {tried.size} orders"
    }
  }
}

test "each swap has its own names, correlation and reversals, once the cards have moved" {
  case = each(Case.all)
  (tab, reference, ranked) = (case.open("All shocks"), case.reference(), case.order())
  judgments = List.filled_by(case.count, shocked => {
    case.judgments(reference, shocked).flat_map(about => about)
  })

  lines = tab.texts(css(".swap-table tbody tr"))
  expect lines.size == case.count - 1
  for seam, row in lines {
    (a, b) = (ranked[seam], ranked[seam + 1])
    expect row.contains("{names[a]} and {names[b]}")

    spread = (reference.covariance(a, a) * reference.covariance(b, b)).sqrt()
    expect is_rounded_from(
      tab.texts(css(".correlation"))[seam],
      reference.covariance(a, b) / spread,
    )

    reversed = judgments.map(about_shock => about_shock.count(it => it.reversed_at.has(seam)))
    expect tab.texts(css(".reversed"))[seam] == "{reversed.sum()}"
    clear = judgments.map(about_shock => about_shock.count(it => it.clearly_reversed_at.has(seam)))
    expect tab.texts(css(".clearly"))[seam] == "{clear.sum()}"

    // The badge between the cards counts only the chosen shock's.
    share = if clear[shock] == 0 { "none" } else { "{clear[shock]}" }
    badge: List<Text> = if reversed[shock] == 0 {
      []
    } else {
      ["{reversed[shock]} reversed, {share} clearly"]
    }

    expect tab.texts(css(".seam:nth-child({seam + 1}) .count")) == badge
  }
}

test "the map of all shocks has the reference's verdicts, whatever the frequency" {
  case = each(Case.all)
  (tab, reference) = (case.open("All shocks"), case.reference())
  expected = case.order().flat_map(shocked => {
    judgments = case.judgments(reference, shocked)
    case.order().flat_map(series => judgments[series])
  })

  for verdict in ["holds", "fragile", "reverses"] {
    expect tab.count(css(".marks [data-verdict={verdict}]"))
      == expected.count(it => it.verdict == verdict)
  }

  clear_reversals = expected.count(it => not it.clearly_reversed_at.is_empty())
  expect tab.count(css(".marks .clear[data-verdict=reverses]")) == clear_reversals
  expect tab.count(css(".marks .clear[data-verdict=holds]"))
    == expected.count(it => it.verdict == "holds" and it.standing == "clear")
  share = if clear_reversals == 0 { "none" } else { "{clear_reversals}" }
  expect tab.texts(css(".overview h2"))[0].ends_with("reversed, {share} clearly")

  meanings = tab.texts(css(".marks .mark")).map(mark => Text(match mark {
    "▲" => "rises, clear"
    "△" => "rises, may be noise"
    "▼" => "falls, clear"
    "▽" => "falls, may be noise"
    "0" => "flat, assumed"
    else => "flat, flat"
  }))

  expect meanings == expected.map(it => "{it.direction}, {it.standing}")
}

test "the download has every period of every curve, whatever the frequency" {
  case = each(Case.all)
  (tab, reference, ranked) = (case.open("All shocks"), case.reference(), case.order())
  tab.click("Download the curves")
  lines = csv.rows(tab.downloads()[0].text(), ',')
  headings = ranked.map(series => names[series]) + ranked.map(series => "{names[series]} ±90%")
  expect lines[0].join(",") == "shock,{case.name},{headings.join(",")}"
  expect lines.size == 1 + case.count * (case.horizon + 1)

  for place, shocked in ranked {
    curves = reference.responses(ranked, shocked, case.horizon)
    errors = reference.errors(ranked, shocked, case.horizon, case.per_year).periods
    for period in 0..=case.horizon {
      cells = lines[1 + place * (case.horizon + 1) + period]
      expect cells[..2].join(",") == "{names[shocked]},{period}"
      expect numbers.are_close(
        cells[2..2 + case.count].map(cell => number(cell)),
        ranked.map(series => curves[series][period]),
      )

      margins = cells[2 + case.count..]
      expect numbers.are_close(
        margins.map(cell => number(cell)),
        ranked.map(series => at_90 * errors[series][period]),
        tolerance: 1e-6,
      )

      if period == 0 {
        expect (cells[2..2 + place] + margins[..place]).all(cell => cell == "0")
      }
    }
  }
}

test "the pointer reads off the last period, whatever the frequency" {
  case = each(Case.all)
  tab = case.open("Responses")
  tab.point_at(css(".panel[data-series='1'] .chart"), page.x_of(1, 1), 80.0)
  shown = tab.texts(css(".panel[data-series='3'] .readout > *"))
  expect shown[0] == "{case.name} {case.horizon}"

  curves = case.reference().responses(case.order(), shock, case.horizon)
  errors = case.reference().errors(case.order(), shock, case.horizon, case.per_year).periods
  (value, margin) = shown[1].cut_text(" ±")
  expect is_rounded_from(value, curves[3][case.horizon])
  expect is_rounded_from(margin else "", at_90 * errors[3][case.horizon])
}
