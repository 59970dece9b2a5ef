// Pastes tables whose first column may be a series, the dates or other labels.
import test_tabs
import ./testing/labels { counting_from, months, quarters, short_month, years }
import ./testing/numbers
import ./testing/page { open_with, order, report, tiles }
import ./testing/tables { a_and_b, labeled, series_a, series_b }

with test_tabs

test "a first series that can't be read is refused, and not left off the board" {
  (oil, line, cell) = each(
    (series_a.map(price => "${price}"), 2, "$807"),
    (series_a.map(price => "${price + 1200.0}"), 2, "$2007"),
    (numbers.running_total(1).map(total => "{total}".with_commas().replace(",", " ")), 2, "5 807"),
    (series_a.map(it => if it < 800.0 { "({800.0 - it})" } else { "{it - 800.0}" }), 3, "(551)"),
  )

  expect report(labeled("Oil\tB\tC", oil, [series_b, numbers.draws(42)]))
    == ["Line {line} has “{cell}” for Oil, which can't be read as a number."]
}

test "numbers under an empty heading are a series" {
  tab = open_with(labeled(",B,C", series_a.map(it => "{it / 100.0}"), [
    series_b,
    numbers.draws(42),
  ]))
  expect order(tab) == ["Series 1", "B", "C"]
  expect tiles(tab, 0)[0].starts_with("rises +2.85 | ±0.31 |")
  expect tiles(tab, 2)[0].starts_with("rises +25 | ±44 |")
}

test "row numbers and years under an empty heading are still labels" {
  expect report(a_and_b(counting_from(1, 120), heading: "")) == [
    "2 series over 120 quarters, from 1 to 120: A and B.",
    "With no years to go by, the rows are taken as quarters, oldest first.",
  ]

  expect report(a_and_b(List.filled_by(120, row => "{1990.0 + F64(row) / 4.0}"), heading: ""))
    == ["2 series over 120 quarters, from 1990 to 2019.75: A and B."]
}

test "the dialog says when it took a column for labels" {
  labels = List.filled_by(120, row => "{short_month(row)}-{90 + row / 12}")
  expect report(a_and_b(labels, heading: "obs")) == [
    "2 series over 120 quarters, from Jan-90 to Dec-99: A and B.",
    "The column “obs” was taken for labels, and not for a series.",
    "With no years to go by, the rows are taken as quarters, oldest first.",
  ]
}

test "months such as 199001 are the date, and get no card" {
  dates = months.map(date => date.replace("-", ""))
  text = a_and_b(dates, heading: "yyyymm")
  expect report(text) == ["2 series over 120 months, from 199001 to 199912: A and B."]
  expect report(a_and_b(dates[..30] + dates[31..], heading: "yyyymm"))[0]
    .starts_with("Line 32 has “199208” after “199206”.")

  tab = open_with(text)
  expect order(tab) == ["A", "B"]
  expect tiles(tab, 0)[0].starts_with("rises +288 | ±31 |") and tiles(tab, 0)[1].starts_with("flat")
}
