import test_tabs { css, open_tab }

with test_tabs

test "the first screen has a curve for each series" {
  tab = open_tab("/")
  expect tab.texts(css(".panel h3"))
    == ["Output", "Inflation", "Policy rate", "Credit spread", "Currency"]
  expect tab.count(css(".chart .curve.yours")) == 5
}
