import test_tabs { BrowserTab, css }

// The cards' names, from slow to fast.
pub fn order(tab: BrowserTab) -> List<Text> { tab.texts(css(".cards .series-card strong")) }

// The path of each series' curve, in the order of the data's columns.
pub fn curves(tab: BrowserTab) -> List<Text?> {
  List.filled_by(tab.count(css(".panel .curve.yours")), series => {
    tab.attribute(css(".panel[data-series='{series}'] .curve.yours"), "d")
  })
}
