// Finds a column that's the log of another. The two keep to no straight line, so the fit would take
// the bend for a shock.
import ./model { Paths }

// What the natural log is multiplied by to give itself, 100 times itself, and the base-10 log.
const scales: List<F64> = [1.0, 100.0, 1.0 / 10.0.ln()]

// Programs differ in the last digits of a log, and a spreadsheet keeps only 15 of them.
const slack = 1e-13

// A column, and how far each of its values may be from the figure that it was rounded from.
data Rounded { values: List<F64>, error: F64 }

// The error is half a unit in the last decimal place that any of the values uses.
fn Rounded.new(values: [F64]) -> Rounded {
  places = values.map(value => value.without_exponent().cut('.').1?.size else 0).max() else 0
  Rounded { values, error: 0.5 / 10.0.powi(places) }
}

// Whether, in every row, some figure that rounds to the source has a log that rounds to this.
fn Rounded.is_log_of(self, source: Rounded, scale: F64) -> Bool {
  for row, log in @values {
    (low, high) = (source.values[row] - source.error, source.values[row] + source.error)
    error = @error + slack * (scale + log.abs())
    if high <= 0.0 or scale * high.ln() < log - error { return false }
    if low > 0.0 and scale * low.ln() > log + error { return false }
  }

  true
}

pub spec fn is_log(log: [F64], source: [F64]) -> Bool {
  any scale in scales { Rounded(log).is_log_of(Rounded(source), scale) }
}

// Returns the log, and then the column that it was taken of. They all have to be of one length.
pub fn find_log(given: Paths) -> (Int, Int)? {
  claim every a, log in given {
    every b, source in given { a == b or not is_log(log, source) or result is not none }
  }

  claim if result is some((a, b)) { a != b and is_log(given[a], given[b]) }

  columns = given.map(values => Rounded(values))
  for a, log in columns {
    for b, source in columns {
      if a != b and scales.any(scale => log.is_log_of(source, scale)) { return (a, b) }
    }
  }

  none
}
