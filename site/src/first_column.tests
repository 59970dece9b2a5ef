// Pastes tables whose first column may be a series, the dates or other labels.
import test_tabs { open_tab }
import ./testing/page { order, paste_series, report, tiles }
import ./testing/numbers

with test_tabs

const a = numbers.draws(1)
const b = numbers.draws(7777)
const c = numbers.draws(42)

// Puts two series after a first column, with the separator that the headings have.
fn table_of(headings: Str, first: [Text], second: [F64], third: [F64]) -> Text {
  separator = if headings.has('\t') { "\t" } else { "," }
  lines = List.filled_by(first.size, row => {
    "{first[row]}{separator}{second[row]}{separator}{third[row]}"
  })

  "{headings}\n{lines.join("\n")}"
}

test "a first series that can't be read is refused, and not left off the board" {
  totals = List.filled_by(120, row => 5000.0 + a[..row + 1].sum())
  (oil, line, cell) = each(
    (a.map(price => "${price}"), 2, "$807"),
    (a.map(price => "${price + 1200.0}"), 2, "$2007"),
    (totals.map(total => "{total}".with_commas().replace(",", " ")), 2, "5 807"),
    (a.map(it => if it < 800.0 { "({800.0 - it})" } else { "{it - 800.0}" }), 3, "(551)"),
  )

  expect report(table_of("Oil\tB\tC", oil, b, c))
    == ["Line {line} has “{cell}” for Oil, which can't be read as a number."]
}

test "numbers under an empty heading are a series" {
  tab = open_tab("/")
  paste_series(tab, table_of(",B,C", a.map(it => "{it / 100.0}"), b, c))
  expect order(tab) == ["Series 1", "B", "C"]
  expect tiles(tab, 0)[0].starts_with("rises +2.85 | ±0.31 |")
  expect tiles(tab, 2)[0].starts_with("rises +25 | ±44 |")
}

test "row numbers and years under an empty heading are still labels" {
  expect report(table_of(",A,B", List.filled_by(120, row => "{row + 1}"), a, b)) == [
    "2 series over 120 quarters, from 1 to 120: A and B.",
    "With no years to go by, the rows are taken as quarters, oldest first.",
  ]

  expect report(table_of(",A,B", List.filled_by(120, row => "{1990.0 + F64(row) / 4.0}"), a, b))
    == ["2 series over 120 quarters, from 1990 to 2019.75: A and B."]
}

test "the dialog says when it took a column for labels" {
  months = ["Jan", "Feb", "Mar", "Apr", "May", "Jun", "Jul", "Aug", "Sep", "Oct", "Nov", "Dec"]
  labels = List.filled_by(120, row => "{months[row % 12]}-{90 + row / 12}")
  expect report(table_of("obs,A,B", labels, a, b)) == [
    "2 series over 120 quarters, from Jan-90 to Dec-99: A and B.",
    "The column “obs” was taken for labels, and not for a series.",
    "With no years to go by, the rows are taken as quarters, oldest first.",
  ]
}

test "months such as 199001 are the date, and get no card" {
  months = List.filled_by(120, row => "{1990 + row / 12}{(row % 12 + 1).zero_pad(2)}")
  text = table_of("yyyymm,A,B", months, a, b)
  expect report(text) == ["2 series over 120 months, from 199001 to 199912: A and B."]
  expect report(table_of("yyyymm,A,B", months[..30] + months[31..], a, b))[0]
    .starts_with("Line 32 has “199208” after “199206”.")

  tab = open_tab("/")
  paste_series(tab, text)
  expect order(tab) == ["A", "B"]
  expect tiles(tab, 0)[0].starts_with("rises +288 | ±31 |") and tiles(tab, 0)[1].starts_with("flat")
}
