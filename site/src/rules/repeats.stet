// Finds a series that's another one written down again: in other units, rounded to another step, or
// a few rows late. The fit would take the difference in their rounding for a shock.
import ./gap { Gap }
import ./model { Paths, max_lags }

// Two slow or coarse series can keep to one line by chance. So one of them also has to make this
// many moves that are too large for rounding to hide.
const least_jolts = 10

// `series` repeats what `source` was `delay` rows before.
pub data Repeat { series: Int, source: Int, delay: Int }

pub fn find_repeat(history: Paths, gap: Gap = Gap {}) -> Repeat? {
  counts = history.map(values => in_steps(values))
  positions = List.filled_by(history[0].size, at => at)
  for delay in 0..=max_lags {
    pairs = positions.filter_map(at => (at, try gap.position_before(at, delay)))
    if pairs.size < least_jolts { continue }
    later = counts.map(values => pairs.map(pair => values[pair.0]))
    earlier = counts.map(values => pairs.map(pair => values[pair.1]))

    // A copy usually comes after its source, so the last series is the first suspect.
    for series, twin in reverse later {
      for source, original in earlier {
        if series != source and is_repeat(twin, original) {
          return Repeat { series, source, delay }
        }
      }
    }
  }

  none
}

// Counts a series in the largest step that divides all of its moves, such as 0.1, 0.25 or 10.
// That's what it may have been rounded to. Only eleven digits are trusted.
fn in_steps(values: [F64]) -> List<F64> {
  largest = values.map(value => value.abs()).max() else panic("a series has values")
  unit = 10.0.pow(largest.log10().floor() - 10.0)
  units = values.map(value => {
    ((value - values[0]) / unit).round().to_int() else panic("a series that's all zeros is refused")
  })

  var step = 0
  for count in units { step = step.gcd(count) }
  units.map(count => F64(count / max(step, 1)))
}

// Both series are counted in their own steps.
fn is_repeat(twin: [F64], source: [F64]) -> Bool {
  // Most pairs part company within a few rows, which saves going through the rest.
  few = min(twin.size, 40)
  if slope_either_way(source[..few], twin[..few]) is none { return false }

  // A series with only two values may mark when another is high or low, and that's no copy of it.
  if not spans_two_steps(twin) or not spans_two_steps(source) { return false }
  slope = slope_either_way(source, twin) else return false

  // Together, the two roundings cover `1 + slope` of the twin's steps.
  size = 0.75 * (1.0 + slope)
  jolts(twin, size) >= least_jolts or jolts(source, size / slope) >= least_jolts
}

fn spans_two_steps(counts: [F64]) -> Bool {
  (some(lowest), some(highest)) = (counts.min(), counts.max()) else panic("a series has values")
  highest - lowest >= 2.0
}

fn slope_either_way(xs: [F64], ys: [F64]) -> F64? {
  least_slope(xs, ys) else least_slope(xs.map(x => -x), ys)
}

// The least slope of a rising line that passes within half a step of every point, both across and
// up.
fn least_slope(xs: [F64], ys: [F64]) -> F64? {
  var slope = 0.0
  loop {
    var high = 0, low = 0
    for row, y in ys {
      if y - ys[high] > slope * (xs[row] - xs[high]) { high = row }
      if y - ys[low] < slope * (xs[row] - xs[low]) { low = row }
    }

    // Those are the points that lie furthest apart across the line. The 0.001 allows for halves.
    (run, rise) = (xs[high] - xs[low], ys[high] - ys[low])
    if rise - slope * run <= 1.001 * (1.0 + slope) { return slope }

    // No gentler line reaches them both, so try the first steeper one that does, if there is one.
    if run < 0.0 { return none }
    slope = (rise - 1.0) / (run + 1.0)
  }
}

// How many of a series' moves are further than `size` from its median move.
fn jolts(values: [F64], size: F64) -> Size {
  moves = List.filled_by(values.size - 1, row => values[row + 1] - values[row])
  median = moves.sorted_by(move => move.ordered_bits())[moves.size / 2]
  moves.count(move => (move - median).abs() > size)
}
