import test_tabs { css, open_tab }
import ../testing/page { open_with, order }
import ../testing/tables { small_csv }

with test_tabs

test "pasted series are summed up, and then give the reference's conclusions" {
  tab = open_tab("/")
  tab.click("Paste your own")
  expect tab.is_disabled("Use these series")
  tab.paste("Series to read", small_csv(24))
  expect tab.texts(css(".summary"))
    == ["3 series over 24 quarters, from 2000 Q1 to 2005 Q4: GDP, Prices and Rate."]

  tab.click("Use these series")
  tab.click("Shock Prices")
  expect order(tab) == ["GDP", "Prices", "Rate"]
  expect tab.texts(css("[data-series='2'] .reading"))
    == ["falls −0.14", "rises +0.13", "falls −0.02"]
  expect tab.texts(css(".example")) == [
    "Rate falls at once (−0.14 ±0.10). Swap GDP and Prices, and it rises (+0.25 ±0.30). That reversal may be noise.",
  ]
}

test "a mistake is pointed out, and the text outlasts closing the dialog" {
  tab = open_tab("/")
  tab.click("Paste your own")
  tab.type("Series to read", "a,b\n1,2\n3,oops")
  expect tab.is_visible("Line 3 has “oops” for b, which can't be read as a number.")
  expect tab.is_disabled("Use these series")

  tab.press("escape")
  expect order(tab).size == 5 and not tab.is_visible("Series to read")
  tab.click("Paste your own")
  expect tab.value("Series to read") == "a,b\n1,2\n3,oops"
}

test "even a single row gets an explanation" {
  tab = open_with(small_csv(1))
  expect tab.texts(css(".refusal h2")) == ["Too little data: 1 row, and 19 are needed"]

  tab.click("See the data")
  tab.type("Use GDP", "Its change")
  tab.click("Responses")
  expect tab.texts(css(".refusal h2")) == ["Too little data: 0 rows, and 19 are needed"]
}

test "pasted series keep their order while a sample is shown" {
  tab = open_with(small_csv(24))
  tab.click("Swap Prices and Rate")
  tab.type("Data", "The oil market")
  tab.type("Data", "Monetary policy")
  tab.type("Data", "Your own series")
  expect order(tab) == ["GDP", "Rate", "Prices"]
}

test "a file can be opened, if it's text" {
  tab = open_tab("/")
  tab.add_file("book.xlsx", "application/zip", [0x50, 0xff, 0xfe])
  tab.add_file("small.csv", "text/csv", small_csv(24).bytes)
  tab.click("Paste your own")
  tab.type(css("input[type=file]"), "book.xlsx")
  expect tab.has_text(css(".report"), "That file isn't plain text.")

  tab.type(css("input[type=file]"), "small.csv")
  expect not tab.has_text(css(".report"), "That file isn't plain text.")
  tab.click("Use these series")
  expect order(tab) == ["GDP", "Prices", "Rate"]
}

test "a file of over 2 MB isn't opened" {
  tab = open_tab("/")
  tab.add_file("large.csv", "text/csv", List.filled(2_000_001, u8(' ')))
  tab.click("Paste your own")
  tab.type(css("input[type=file]"), "large.csv")
  expect tab.is_visible("That file is over 2 MB, which is too much.")
}
