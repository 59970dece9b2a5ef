// Where some rows have been cut out of a history. The rest are closed up, and a row's number here
// is its place among them.

// `size` rows are missing from just before the row `at`. `Gap {}` is for a history that's whole.
pub data Gap { at: Size = 0, size: Size = 0 } where size > 0 or at == 0

pub fn Gap.cut_from(self, values: [F64]) -> List<F64> { values[..@at] + values[@at + @size..] }

// The number that a row had before the cut.
pub fn Gap.uncut(self, row: Int) -> Int {
  if row < @at { row } else { row + @size }
}

// The rows that can be fitted, which are those with none of their lags missing.
pub fn Gap.fitted_rows(self, rows: Size, lags: Size) -> List<Int> {
  require @at <= rows
  claim result.size == max(@usable_rows(rows, lags) - lags, 0)
  claim every row: Int {
    result.has(row) == (lags <= row < @at or @at + lags <= row < rows)
  }

  // No row is fitted to a past that's from the far side of the gap.
  claim every row in result { row >= lags and @uncut(row - lags) == @uncut(row) - lags }

  rows_from(lags, @at) + rows_from(@at + lags, rows)
}

fn rows_from(first: Int, end: Int) -> List<Int> {
  claim result.size == max(end - first, 0)
  claim every row: Int { result.has(row) == (first <= row < end) }

  rows = List.filled_by(max(end - first, 0), i => first + i)
  prove every row in first..end { rows[row - first] == row }
  rows
}

// The length of a whole history that would have as many rows to fit.
pub fn Gap.usable_rows(self, rows: Size, lags: Size) -> Int {
  require @at <= rows

  rows - min(lags, min(@at, rows - @at))
}

// The row that was `delay` before this one, unless that's missing.
pub fn Gap.row_before(self, row: Int, delay: Size) -> Int? {
  earlier = @uncut(row) - delay
  if earlier >= @at + @size { return earlier - @size }
  if 0 <= earlier < @at { earlier } else { none }
}
