// Ways to use the page in a test, and to read back what it shows.
import json
import test_tabs { BrowserTab, css, open_tab }
import ../display/plot
import ../rules/model { Paths }
import ./numbers

// The cards' names, from slow to fast.
pub fn order(tab: BrowserTab) -> List<Text> { tab.texts(css(".cards .series-card strong")) }

// The name of the stretch that the fit skips, if there is one.
pub fn skipped(tab: BrowserTab) -> List<Text> { tab.texts(css(".skipping b")) }

pub fn skip(tab: BrowserTab, first: Str, last: Str) {
  tab.click("Data and fit")
  tab.type("First row to skip", first)
  tab.type("Last row to skip", last)
}

// What the page says of how many rows are fitted.
pub fn fitted(tab: BrowserTab) -> Text {
  tab.click("Data and fit")
  tab.texts(css(".fitted-rows b")).join("")
}

// The path of each series' curve, in the order of the data's columns.
pub fn curves(tab: BrowserTab) -> List<Text?> {
  List.filled_by(tab.count(css(".panel .curve.yours")), series => {
    tab.attribute(css(".panel[data-series='{series}'] .curve.yours"), "d")
  })
}

// All that a series' three conclusions say after their spans.
pub fn tiles(tab: BrowserTab, series: Int) -> List<Text> {
  List.filled_by(3, span => {
    tile = ".panel[data-series='{series}'] li:nth-child({span + 1})"
    tab.texts(css("{tile} > :not(.span, .agreement)")).join(" | ")
  })
}

pub fn number(text: Str) -> F64 {
  text.replace("−", "-").to_float() else panic("{text} isn't a number")
}

// Whether a figure on the page is this value, to one decimal place or more.
pub fn is_rounded_from(figure: Str, value: F64) -> Bool {
  decimals = figure.cut('.').1 else return false
  (number(figure) - value).abs() <= 0.5 / 10.0.powi(decimals.size) + 1e-9
}

// A chart's lowest tick, and the value of one step down the chart.
data Axis { value: F64, y: F64, per_step: F64 }

fn axis_of(tab: BrowserTab, series: Int) -> Axis {
  panel = ".panel[data-series='{series}']"
  labels = tab.texts(css("{panel} .value-tick")).map(label => number(label))
  heights = [1, 2].map(nth => {
    number(tab.attribute(css("{panel} .value-axis text:nth-of-type({nth})"), "y") else "")
  })

  Axis {
    value: labels[0],
    y: heights[0],
    per_step: (labels[1] - labels[0]) / (heights[1] - heights[0]),
  }
}

fn points_of(tab: BrowserTab, series: Int, path: Str) -> List<(F64, F64)> {
  steps =
    tab.attribute(css(".panel[data-series='{series}'] {path}"), "d") else panic("a path has steps")
  steps.replace("M", "").replace("Z", "").split('L').list().map(point => {
    (x, y) = point.cut(' ')
    (number(x), number(y else ""))
  })
}

// Reads the values off a path in a series' chart, by the labels on the chart's own axis.
pub fn values_drawn(tab: BrowserTab, series: Int, path: Str) -> List<F64> {
  axis = axis_of(tab, series)
  points_of(tab, series, path).map(((_, y)) => axis.value + (y - axis.y) * axis.per_step)
}

// Where a period belongs across a chart that ends with the period `last`.
pub fn x_of(period: Int, last: Int) -> F64 {
  plot.left + (plot.right - plot.left) * F64(period) / F64(last)
}

// Where the box round the skipped rows begins and ends, in periods of a chart that ends with
// `last`.
pub fn boxed(tab: BrowserTab, chart: Str, last: Int) -> List<F64> {
  path = tab.attribute(css("{chart} .skipped"), "d") else panic("a path has steps")
  edges = [path[1..].cut(' ').0, (path.cut('H').1 else "").cut('V').0]
  edges.map(x => ((number(x) - x_of(0, last)) / (x_of(1, last) - x_of(0, last))).round_to(1))
}

// Whether a path goes through these values, of which the first is for the period `from`.
pub fn is_drawn(
  tab: BrowserTab,
  series: Int,
  path: Str,
  values: [F64],
  from: Int,
  last: Int,
) -> Bool {
  across = List.filled_by(values.size, i => x_of(from + i, last))
  numbers.are_close(points_of(tab, series, path).map(((x, _)) => x), across, tolerance: 0.1)
    and is_within_a_pixel(tab, series, path, values)
}

// Whether a path stays inside its chart, and is within a pixel of these heights.
pub fn is_within_a_pixel(tab: BrowserTab, series: Int, path: Str, values: [F64]) -> Bool {
  pixel = axis_of(tab, series).per_step.abs()
  points_of(tab, series, path).all(((_, y)) => plot.top <= y <= plot.bottom)
    and numbers.are_close(values_drawn(tab, series, path), values, tolerance: pixel)
}

pub fn paste_series(tab: BrowserTab, text: Str) {
  tab.click("Paste your own")
  tab.type("Series to read", "")
  tab.paste("Series to read", text)
  tab.click("Use these series")
}

pub fn open_with(text: Str) -> BrowserTab {
  tab = open_tab("/")
  paste_series(tab, text)
  tab
}

// Opens a board of quarters that was saved before there were margins or stretches. Its JSON is
// spelled out, since that has to keep opening whatever the page's own types become.
pub fn open_saved(
  labels: List<Text>,
  names: [Text],
  series: Paths,
  ranking: List<Int>,
) -> BrowserTab {
  columns = List.filled_by(names.size, i => {
    "\{\"name\": {json.encode(names[i])}, \"values\": {json.encode(series[i])}}"
  })

  desk = """
    \{"board": \{
      "setup": \{
        "sheet": \{"labels": {json.encode(labels)}, "columns": [{columns.join(",")}], "frequency": "quarter"},
        "treatments": [{names.map(_ => `"as_given"`).join(",")}],
        "lags": 2
      },
      "ranking": \{"order": {json.encode(ranking)}},
      "shock": 0
    }}
    """

  tab = open_tab("/")
  tab.store(:local, "desk", desk)
  tab.reload()
  tab
}

// The dialog's summary and notes, or else its refusal. Only a table with a summary can be used.
pub fn report(text: Str) -> List<Text> {
  tab = open_tab("/")
  tab.click("Paste your own")
  tab.paste("Series to read", text)
  expect tab.is_disabled("Use these series") == (tab.count(css(".summary")) == 0)
  tab.texts(css(".report p"))
}
