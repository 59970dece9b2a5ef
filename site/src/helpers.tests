import test_tabs { BrowserTab, css }
import ./rules/helpers as numbers

// The cards' names, from slow to fast.
pub fn order(tab: BrowserTab) -> List<Text> { tab.texts(css(".cards .series-card strong")) }

// The path of each series' curve, in the order of the data's columns.
pub fn curves(tab: BrowserTab) -> List<Text?> {
  List.filled_by(tab.count(css(".panel .curve.yours")), series => {
    tab.attribute(css(".panel[data-series='{series}'] .curve.yours"), "d")
  })
}

pub fn number(text: Str) -> F64 {
  text.replace("−", "-").to_float() else panic("{text} isn't a number")
}

// Reads the values off a path in a series' chart, by the labels on the chart's own axis.
pub fn values_drawn(tab: BrowserTab, series: Int, path: Str) -> List<F64> {
  panel = ".panel[data-series='{series}']"
  labels = tab.texts(css("{panel} .value-tick")).map(label => number(label))
  heights = [1, 2].map(nth => {
    number(tab.attribute(css("{panel} .value-axis text:nth-of-type({nth})"), "y") else "")
  })

  per_unit = (labels[1] - labels[0]) / (heights[1] - heights[0])
  steps = tab.attribute(css("{panel} {path}"), "d") else panic("a path has steps")
  steps.replace("Z", "").split('L').list().map(point => {
    labels[0] + (number(point.cut(' ').1 else "") - heights[0]) * per_unit
  })
}

// The small economy of the rules' tests, as quarterly CSV.
pub fn small_csv(rows: Size) -> Text {
  lines = List.filled_by(rows, row => {
    cells = numbers.small_economy.map(values => "{values[row]}")
    "{2000 + row / 4} Q{row % 4 + 1},{cells.join(",")}"
  })

  "date,GDP,Prices,Rate\n{lines.join("\n")}"
}

pub fn paste_series(tab: BrowserTab, text: Str) {
  tab.click("Paste your own")
  tab.type("Series to read", "")
  tab.paste("Series to read", text)
  tab.click("Use these series")
}
