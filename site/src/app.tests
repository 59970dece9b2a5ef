import test_tabs { css, open_tab }

with test_tabs

test "the first screen has a curve for each series" {
  tab = open_tab("/")
  expect tab.texts(css(".panel h3"))
    == ["Output", "Inflation", "Policy rate", "Credit spread", "Currency"]
  expect tab.count(css(".chart .curve.yours")) == 5
}

test "too little data gets an explanation and no curves" {
  tab = open_tab("/")
  tab.type("Data", "Too little data")
  expect tab.texts(css(".refusal h2")) == ["Too little data: 20 rows, and 23 are needed"]
  expect tab.count(css(".curve")) == 0
}

test "a duplicated series gets an explanation and no curves" {
  tab = open_tab("/")
  tab.type("Data", "A duplicated series")
  expect tab.texts(css(".refusal h2")) == ["Rate in basis points duplicates Policy rate"]
  expect tab.count(css(".curve")) == 0
}
