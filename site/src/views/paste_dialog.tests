import test_tabs { css, open_tab }
import time
import ../testing/labels { counting_from, months, quarters, short_month, years }
import ../testing/numbers
import ../testing/page { open_with, order, report, tiles }
import ../testing/tables { a_and_b, labeled, series_a, series_b, small_csv, table_of, written }

with test_tabs

test "pasted series are summed up, and then give the reference's conclusions" {
  tab = open_tab("/")
  tab.click("Paste your own")
  expect tab.is_disabled("Use these series")
  tab.paste("Series to read", small_csv(24))
  expect tab.texts(css(".summary"))
    == ["3 series over 24 quarters, from 2000 Q1 to 2005 Q4: GDP, Prices and Rate."]

  tab.click("Use these series")
  tab.click("Shock Prices")
  expect order(tab) == ["GDP", "Prices", "Rate"]
  expect tab.texts(css("[data-series='2'] .reading"))
    == ["falls −0.14", "rises +0.13", "falls −0.02"]
  expect tab.texts(css(".example")) == [
    "Rate falls at once (−0.14 ±0.10). Swap GDP and Prices, and it rises (+0.25 ±0.30). That reversal may be noise.",
  ]
}

test "a mistake is pointed out, and the text outlasts closing the dialog" {
  tab = open_tab("/")
  tab.click("Paste your own")
  tab.type("Series to read", "a,b\n1,2\n3,oops")
  expect tab.is_visible("Line 3 has “oops” for b, which can't be read as a number.")
  expect tab.is_disabled("Use these series")

  tab.press("escape")
  expect order(tab).size == 5 and not tab.is_visible("Series to read")
  tab.click("Paste your own")
  expect tab.value("Series to read") == "a,b\n1,2\n3,oops"
}

test "the notes come in order: dropped rows, turned rows, commas and too many series" {
  g = numbers.running_total(1)[..119].map(total => "{total}".with_commas()) + ["NA"]
  columns = [quarters, g] + List.filled_by(8, i => written(numbers.draws(2 + i)))
  text = table_of("date\tG\tb\tc\td\te\tf\tg\th\ti", columns.map(cells => cells.reversed()))
  expect report(text) == [
    "9 series over 119 quarters, from 1990 Q1 to 2019 Q3: G, b, c, d, e, f, g, h and i.",
    "Dropped 1 incomplete row from the ends.",
    "The newest row came first, so the rows were turned round.",
    "Commas are read as thousands separators.",
    "The first 8 series go on the board. Choose others under “Data and fit”.",
  ]
}

test "even a single row gets an explanation" {
  tab = open_with(small_csv(1))
  expect tab.texts(css(".refusal h2")) == ["Too little data: 1 row, and 19 are needed"]

  tab.click("See the data")
  tab.type("Use GDP", "Its change")
  tab.click("Responses")
  expect tab.texts(css(".refusal h2")) == ["Too little data: 0 rows, and 19 are needed"]
}

test "pasted series keep their order while a sample is shown" {
  tab = open_with(small_csv(24))
  tab.click("Swap Prices and Rate")
  tab.type("Data", "The oil market")
  tab.type("Data", "Monetary policy")
  tab.type("Data", "Your own series")
  expect order(tab) == ["GDP", "Rate", "Prices"]
}

test "a file can be opened, if it's text" {
  tab = open_tab("/")
  tab.add_file("book.xlsx", "application/zip", [0x50, 0xff, 0xfe])
  tab.add_file("small.csv", "text/csv", small_csv(24).bytes)
  tab.click("Paste your own")
  tab.type(css("input[type=file]"), "book.xlsx")
  expect tab.has_text(css(".report"), "That file isn't plain text.")

  tab.type(css("input[type=file]"), "small.csv")
  expect not tab.has_text(css(".report"), "That file isn't plain text.")
  tab.click("Use these series")
  expect order(tab) == ["GDP", "Prices", "Rate"]
}

test "a file of over 2 MB isn't opened" {
  tab = open_tab("/")
  tab.add_file("large.csv", "text/csv", List.filled(2_000_001, u8(' ')))
  tab.click("Paste your own")
  tab.type(css("input[type=file]"), "large.csv")
  expect tab.is_visible("That file is over 2 MB, which is too much.")
}

const apart = "The rows have to be one month, one quarter or one year apart throughout."

test "complete months and quarters are accepted at their frequency" {
  ends = ["03-31", "06-30", "09-30", "12-31"]
  (dates, span) = each(
    (months, "120 months, from 1990-01 to 1999-12"),
    (quarters[2..117].list(), "115 quarters, from 1990 Q3 to 2019 Q1"),
    (quarters.map(date => date.replace(" Q", ":")), "120 quarters, from 1990:1 to 2019:4"),
    (months.map(date => "{date[5..]}.{date[..4]}"), "120 months, from 01.1990 to 12.1999"),
    (
      List.filled_by(120, row => "{1990 + row / 4}-{ends[row % 4]}"),
      "120 quarters, from 1990-03-31 to 2019-12-31",
    ),
  )

  expect report(a_and_b(dates)) == ["2 series over {span}: A and B."]
}

test "a hole or a repeat in the dates is refused, with its line" {
  (heading, dates, fault) = each(
    ("date", months[..30] + months[31..], "Line 32 has “1992-08” after “1992-06”."),
    ("date", (months[..30] + months[31..]).reversed(), "Line 91 has “1992-06” after “1992-08”."),
    ("date", months[..1] + months[2..], "Line 3 has “1990-03” after “1990-01”."),
    ("date", quarters[..60] + quarters[64..], "Line 62 has “2006 Q1” after “2004 Q4”."),
    ("date", quarters[..29] + quarters[28..], "Line 31 has “1997 Q1” again."),
    ("year", years[..45] + years[46..], "Line 47 has “1946” after “1944”."),
  )

  expect report(a_and_b(dates, heading: heading)) == ["{fault} {apart}"]
}

test "weekly and daily rows are refused" {
  (days, second) = each((7, "1990-01-08"), (1, "1990-01-02"))
  first = time.Date.parse("1990-01-01") else panic("that's a date")
  dates = List.filled_by(120, row => "{first.plus_days(days * row) else panic("it's near")}")
  expect report(a_and_b(dates)) == [
    "Line 3 has “{second}” after “1990-01-01”. The page takes monthly, quarterly or yearly rows, and not daily or weekly ones.",
  ]
}

test "a year and a quarter in two columns are the date, and get no cards" {
  joint = each(",", ",Q")
  dates = quarters.map(date => date.replace(" Q", joint))
  expect report(a_and_b(dates, heading: "year,quarter"))
    == ["2 series over 120 quarters, from 1990 Q1 to 2019 Q4: A and B."]

  tab = open_with(a_and_b(dates, heading: "year,quarter"))
  expect order(tab) == ["A", "B"]
  expect tab.texts(css("[data-series='0'] .reading"))[..2] == ["rises +288", "falls −6"]
  expect tab.texts(css("[data-series='1'] .reading"))[..2] == ["rises +14", "rises +7"]
}

test "so are a year and a month" {
  dates = List.filled_by(120, row => "{1990 + row / 12},{row % 12 + 1}")
  expect report(a_and_b(dates, heading: "Year,Month"))
    == ["2 series over 120 months, from 1990-01 to 1999-12: A and B."]

  tab = open_with(a_and_b(dates, heading: "Year,Month"))
  expect order(tab) == ["A", "B"]
  expect tab.texts(css("[data-series='0'] .reading"))[..2] == ["rises +288", "flat −2"]
}

test "a quarter that's missing from two columns, or that doesn't exist, is refused with its line" {
  dates = quarters.map(date => date.replace(" Q", ","))
  expect report(a_and_b(dates[..29] + dates[30..], heading: "year,quarter"))
    == ["Line 31 has “1997 Q3” after “1997 Q1”. {apart}"]
  expect report(a_and_b(["1990,5"] + dates[1..], heading: "year,quarter"))
    == ["Line 2 has “5” for the quarter, which has to be 1 to 4 or Q1 to Q4."]
}

fn stray(line: Int, label: Str) -> List<Text> {
  ["Line {line} has “{label}” where the other rows have a date. Remove it, or give it a date."]
}

test "a total is refused, though its label has a year" {
  (heading, dates, label) = each(
    ("date", months, "Total 1999"),
    ("date", months, "1999 average"),
    ("date", months, "1999"),
    ("year", years, "Total 2019"),
  )

  expect report(a_and_b(dates, heading: heading) + "\n{label},5812,6006") == stray(122, label)
}

test "without the total, the months are fitted" {
  tab = open_with(a_and_b(months))
  expect tiles(tab, 0)[0].starts_with("rises +288 | ±31 |") and tiles(tab, 0)[1].starts_with("flat")
}

test "a row among quarters that isn't one is refused, and the first is named" {
  expect report(a_and_b(quarters[..119] + ["2019 YTD"])) == stray(121, "2019 YTD")
  expect report(a_and_b(quarters[..50] + ["2002 QIII"] + quarters[51..])) == stray(52, "2002 QIII")

  var text = ""
  for row, line in a_and_b(quarters).lines() {
    text += "{line}\n"
    if row > 0 and row % 4 == 0 { text += "{1989 + row / 4} total,1787,1291\n" }
  }

  expect report(text) == stray(6, "1990 total")
}

test "a row that isn't a period is refused first, then a break in the dates, and then a bad cell" {
  (a, b) = (written(series_a[..1]) + ["n.a."] + written(series_a[2..]), written(series_b))
  repeated = quarters[..50] + ["2002 Q2"] + quarters[51..]
  (dates, refusal) = each(
    (repeated[..98] + ["Total"] + repeated[99..], stray(100, "Total")[0]),
    (repeated, "Line 52 has “2002 Q2” again. {apart}"),
    (quarters, "Line 3 has “n.a.” for A, which can't be read as a number."),
  )

  expect report(table_of("date,A,B", [dates, a, b])) == [refusal]
}

test "only the start of a long label is quoted, in whole letters" {
  (label, quoted) = each(
    ("Average of all the quarters since 1990", "Average of all the quarters si"),
    ("Среднемесячное значение", "Среднемесячное "),
  )

  expect report(a_and_b(quarters + [label])) == stray(122, quoted)
}

test "a provisional mark after a bare year is refused" {
  expect report(a_and_b(years[..119] + ["2019 (p)"], heading: "year")) == stray(121, "2019 (p)")
}

test "a provisional quarter, Roman quarters and German months are still accepted" {
  roman = ["I", "II", "III", "IV"]
  german = ["Jan", "Feb", "Mär", "Apr", "Mai", "Jun", "Jul", "Aug", "Sep", "Okt", "Nov", "Dez"]
  (dates, span) = each(
    (quarters[..119] + ["2019 Q4 (p)"], "quarters, from 1990 Q1 to 2019 Q4 (p)"),
    (
      List.filled_by(120, row => "{1990 + row / 4} {roman[row % 4]}"),
      "quarters, from 1990 I to 2019 IV",
    ),
    (
      List.filled_by(120, row => "{german[row % 12]} {1990 + row / 12}"),
      "months, from Jan 1990 to Dez 1999",
    ),
  )

  expect report(a_and_b(dates)) == ["2 series over 120 {span}: A and B."]
}

test "a first series that can't be read is refused, and not left off the board" {
  (oil, line, cell) = each(
    (series_a.map(price => "${price}"), 2, "$807"),
    (series_a.map(price => "${price + 1200.0}"), 2, "$2007"),
    (numbers.running_total(1).map(total => "{total}".with_commas().replace(",", " ")), 2, "5 807"),
    (series_a.map(it => if it < 800.0 { "({800.0 - it})" } else { "{it - 800.0}" }), 3, "(551)"),
  )

  expect report(labeled("Oil\tB\tC", oil, [series_b, numbers.draws(42)]))
    == ["Line {line} has “{cell}” for Oil, which can't be read as a number."]
}

test "numbers under an empty heading are a series" {
  first = series_a.map(it => "{it / 100.0}")
  tab = open_with(labeled(",B,C", first, [series_b, numbers.draws(42)]))
  expect order(tab) == ["Series 1", "B", "C"]
  expect tiles(tab, 0)[0].starts_with("rises +2.85 | ±0.31 |")
  expect tiles(tab, 2)[0].starts_with("rises +25 | ±44 |")
}

test "row numbers and years under an empty heading are still labels" {
  expect report(a_and_b(counting_from(1, 120), heading: "")) == [
    "2 series over 120 quarters, from 1 to 120: A and B.",
    "With no years to go by, the rows are taken as quarters, oldest first.",
  ]

  expect report(a_and_b(List.filled_by(120, row => "{1990.0 + F64(row) / 4.0}"), heading: ""))
    == ["2 series over 120 quarters, from 1990 to 2019.75: A and B."]
}

test "the dialog says when it took a column for labels" {
  labels = List.filled_by(120, row => "{short_month(row)}-{90 + row / 12}")
  expect report(a_and_b(labels, heading: "obs")) == [
    "2 series over 120 quarters, from Jan-90 to Dec-99: A and B.",
    "The column “obs” was taken for labels, and not for a series.",
    "With no years to go by, the rows are taken as quarters, oldest first.",
  ]
}

test "months such as 199001 are the date, and get no card" {
  dates = months.map(date => date.replace("-", ""))
  text = a_and_b(dates, heading: "yyyymm")
  expect report(text) == ["2 series over 120 months, from 199001 to 199912: A and B."]
  expect report(a_and_b(dates[..30] + dates[31..], heading: "yyyymm"))[0]
    .starts_with("Line 32 has “199208” after “199206”.")

  tab = open_with(text)
  expect order(tab) == ["A", "B"]
  expect tiles(tab, 0)[0].starts_with("rises +288 | ±31 |") and tiles(tab, 0)[1].starts_with("flat")
}
