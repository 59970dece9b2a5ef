// Tables to paste.
import ./labels { counting_from, quarters, quarters_from }
import ./numbers { draws, small_economy }

// Two series that have nothing to do with each other, or with the past.
pub const series_a = draws(1)
pub const series_b = draws(7777)

pub fn written(values: [F64]) -> List<Text> { values.map(value => "{value}") }

pub fn written_to(places: Int, values: [F64]) -> List<Text> {
  values.map(value => value.to_fixed(places))
}

// A table that's as long as its first column. Its cells are between tabs if its headings are, and
// otherwise between commas.
pub fn table_of(headings: Str, columns: [List<Text>]) -> Text {
  separator = if headings.has('\t') { "\t" } else { "," }
  lines = List.filled_by(columns[0].size, row => columns.map(cells => cells[row]).join(separator))
  "{headings}\n{lines.join("\n")}"
}

// Some series after a column of labels.
pub fn labeled(headings: Str, labels: List<Text>, series: [List<F64>]) -> Text {
  table_of(headings, [labels] + series.map(values => written(values)))
}

// The two unrelated series, which start again after 120 rows.
pub fn a_and_b(labels: List<Text>, heading: Str = "date") -> Text {
  labeled("{heading},A,B", labels, [series_a + series_a, series_b + series_b])
}

// Those two by quarters, where A has this value in 2005 Q2.
pub fn with_wild_value(value: F64) -> Text {
  expect series_a[61] == 666.0
  labeled("date,A,B", quarters, [series_a[..61] + [value] + series_a[62..], series_b])
}

// A table whose series both count its rows.
pub fn dated(labels: [Text]) -> Text {
  rows = counting_from(0, labels.size)
  table_of("date,a,b", [labels, rows, rows])
}

// The small economy of the rules' tests, by quarters.
pub fn small_csv(rows: Size) -> Text {
  labeled("date,GDP,Prices,Rate", quarters_from(2000, rows), small_economy)
}

// Series named A, B, C and so on, with no dates.
pub fn csv_of(history: [List<F64>]) -> Text {
  names = List.filled_by(history.size, series => "{Char(u8(65 + series))}")
  table_of(names.join(","), history.map(values => written(values)))
}

// Any rows may be left out, repeated or exchanged, or have a cell emptied.
pub type Slip = drop(u8) | repeat(u8) | exchange(u8, u8) | blank(u8)

// Makes the first two slips. `blanked` empties a row's cell.
pub fn with_slips<T: Copy + Owned>(
  take rows: List<T>,
  slips: [Slip],
  blanked: fn(T) -> T,
) -> List<T> {
  for slip in slips[..min(slips.size, 2)] {
    match slip {
      :drop(at) => _ = rows.remove(Int(at) % rows.size)
      :repeat(at) => rows.insert(Int(at) % rows.size, copy rows[Int(at) % rows.size])
      :exchange(one, other) => rows.swap(Int(one) % rows.size, Int(other) % rows.size)
      :blank(at) => rows[Int(at) % rows.size] = blanked(rows[Int(at) % rows.size])
    }
  }

  rows
}
