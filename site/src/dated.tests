// Pastes 120 dated rows, whole or with a fault in their dates, and reads what the dialog says.
import test_tabs { css }
import time
import ./testing/labels { months, quarters, years }
import ./testing/page { open_with, order, report, tiles }
import ./testing/tables { a_and_b }

with test_tabs

const apart = "The rows have to be one month, one quarter or one year apart throughout."

fn report_on(heading: Str, dates: [Text]) -> List<Text> { report(a_and_b(dates, heading: heading)) }

test "complete months and quarters are accepted at their frequency" {
  ends = ["03-31", "06-30", "09-30", "12-31"]
  (dates, span) = each(
    (months, "120 months, from 1990-01 to 1999-12"),
    (quarters[2..117].list(), "115 quarters, from 1990 Q3 to 2019 Q1"),
    (quarters.map(date => date.replace(" Q", ":")), "120 quarters, from 1990:1 to 2019:4"),
    (
      List.filled_by(120, row => "{1990 + row / 4}-{ends[row % 4]}"),
      "120 quarters, from 1990-03-31 to 2019-12-31",
    ),
  )

  expect report_on("date", dates) == ["2 series over {span}: A and B."]
}

test "a hole or a repeat in the dates is refused, with its line" {
  (heading, dates, fault) = each(
    ("date", months[..30] + months[31..], "Line 32 has “1992-08” after “1992-06”."),
    ("date", (months[..30] + months[31..]).reversed(), "Line 91 has “1992-06” after “1992-08”."),
    ("date", months[..1] + months[2..], "Line 3 has “1990-03” after “1990-01”."),
    ("date", quarters[..60] + quarters[64..], "Line 62 has “2006 Q1” after “2004 Q4”."),
    ("date", quarters[..29] + quarters[28..], "Line 31 has “1997 Q1” again."),
    ("year", years[..45] + years[46..], "Line 47 has “1946” after “1944”."),
  )

  expect report_on(heading, dates) == ["{fault} {apart}"]
}

test "weekly and daily rows are refused" {
  (days, second) = each((7, "1990-01-08"), (1, "1990-01-02"))
  first = time.Date.parse("1990-01-01") else panic("that's a date")
  dates = List.filled_by(120, row => "{first.plus_days(days * row) else panic("it's near")}")
  expect report_on("date", dates) == [
    "Line 3 has “{second}” after “1990-01-01”. The page takes monthly, quarterly or yearly rows, and not daily or weekly ones.",
  ]
}

test "a year and a quarter in two columns are the date, and get no cards" {
  joint = each(",", ",Q")
  dates = quarters.map(date => date.replace(" Q", joint))
  expect report_on("year,quarter", dates)
    == ["2 series over 120 quarters, from 1990 Q1 to 2019 Q4: A and B."]

  tab = open_with(a_and_b(dates, heading: "year,quarter"))
  expect order(tab) == ["A", "B"]
  expect tab.texts(css("[data-series='0'] .reading"))[..2] == ["rises +288", "falls −6"]
  expect tab.texts(css("[data-series='1'] .reading"))[..2] == ["rises +14", "rises +7"]
}

test "so are a year and a month" {
  dates = List.filled_by(120, row => "{1990 + row / 12},{row % 12 + 1}")
  expect report_on("Year,Month", dates)
    == ["2 series over 120 months, from 1990-01 to 1999-12: A and B."]

  tab = open_with(a_and_b(dates, heading: "Year,Month"))
  expect order(tab) == ["A", "B"]
  expect tab.texts(css("[data-series='0'] .reading"))[..2] == ["rises +288", "flat −2"]
}

test "a quarter that's missing from two columns, or that doesn't exist, is refused with its line" {
  dates = quarters.map(date => date.replace(" Q", ","))
  expect report_on("year,quarter", dates[..29] + dates[30..])
    == ["Line 31 has “1997 Q3” after “1997 Q1”. {apart}"]
  expect report_on("year,quarter", ["1990,5"] + dates[1..])
    == ["Line 2 has “5” for the quarter, which has to be 1 to 4 or Q1 to Q4."]
}

fn stray(line: Int, label: Str) -> List<Text> {
  ["Line {line} has “{label}” where the other rows have a date. Remove it, or give it a date."]
}

test "a total is refused, though its label has a year" {
  (heading, dates, label) = each(
    ("date", months, "Total 1999"),
    ("date", months, "1999 average"),
    ("date", months, "1999"),
    ("year", years, "Total 2019"),
  )

  expect report(a_and_b(dates, heading: heading) + "\n{label},5812,6006") == stray(122, label)
}

test "without the total, the months are fitted" {
  tab = open_with(a_and_b(months))
  expect tiles(tab, 0)[0].starts_with("rises +288 | ±31 |") and tiles(tab, 0)[1].starts_with("flat")
}

test "a row among quarters that isn't one is refused, and the first is named" {
  expect report_on("date", quarters[..119] + ["2019 YTD"]) == stray(121, "2019 YTD")
  expect report_on("date", quarters[..50] + ["2002 QIII"] + quarters[51..])
    == stray(52, "2002 QIII")

  var text = ""
  for row, line in a_and_b(quarters).lines() {
    text += "{line}\n"
    if row > 0 and row % 4 == 0 { text += "{1989 + row / 4} total,1787,1291\n" }
  }

  expect report(text) == stray(6, "1990 total")
}

test "a provisional quarter, Roman quarters and German months are still accepted" {
  roman = ["I", "II", "III", "IV"]
  german = ["Jan", "Feb", "Mär", "Apr", "Mai", "Jun", "Jul", "Aug", "Sep", "Okt", "Nov", "Dez"]
  (dates, span) = each(
    (quarters[..119] + ["2019 Q4 (p)"], "quarters, from 1990 Q1 to 2019 Q4 (p)"),
    (
      List.filled_by(120, row => "{1990 + row / 4} {roman[row % 4]}"),
      "quarters, from 1990 I to 2019 IV",
    ),
    (
      List.filled_by(120, row => "{german[row % 12]} {1990 + row / 12}"),
      "months, from Jan 1990 to Dez 1999",
    ),
  )

  expect report_on("date", dates) == ["2 series over 120 {span}: A and B."]
}
