// Where some rows have been cut out of a history. The rest are kept and closed up, so each has a
// position among them, which after the gap is less than its row.

// `size` rows are missing from just before the position `at`. `Gap {}` is for a history that's
// whole.
pub data Gap { at: Size = 0, size: Size = 0 } where size > 0 or at == 0

pub fn Gap.cut_from(self, values: [F64]) -> List<F64> { values[..@at] + values[@at + @size..] }

// The row that's at a position.
pub fn Gap.row_at(self, position: Int) -> Int {
  if position < @at { position } else { position + @size }
}

// How many of the kept rows can be fitted, which are those with none of their lags missing.
pub fn Gap.fitted_count(self, kept: Size, lags: Size) -> Size {
  require @at <= kept

  max(@at - lags, 0) + max(kept - @at - lags, 0)
}

// The positions of those rows.
pub fn Gap.fitted_positions(self, kept: Size, lags: Size) -> List<Int> {
  require @at <= kept
  claim result.size == @fitted_count(kept, lags)
  claim every position: Int {
    result.has(position) == (lags <= position < @at or @at + lags <= position < kept)
  }

  // No row is fitted to a past that's from the far side of the gap.
  claim every position in result {
    position >= lags and @row_at(position - lags) == @row_at(position) - lags
  }

  counting(lags, @at) + counting(@at + lags, kept)
}

fn counting(first: Int, end: Int) -> List<Int> {
  claim result.size == max(end - first, 0)
  claim every number: Int { result.has(number) == (first <= number < end) }

  numbers = List.filled_by(max(end - first, 0), i => first + i)
  prove every number in first..end { numbers[number - first] == number }
  numbers
}

// The position of the row that was `delay` before this one, unless that's missing.
pub fn Gap.position_before(self, position: Int, delay: Size) -> Int? {
  earlier = @row_at(position) - delay
  if earlier >= @at + @size { return earlier - @size }
  if 0 <= earlier < @at { earlier } else { none }
}
