// How long a row of data is, and the spans of time that conclusions are drawn about.
import json { Json }
import ./regression { mean }

// `horizon` is how many periods the curves are followed for.
pub table Frequency | per_year: Size | horizon: Size {
  month             | 12             | 48
  quarter           | 4              | 16
  year              | 1              | 8
}

pub Frequency is Json

pub table Span | label: Str | phrase: Str {
  at_once      | "At once"  | "at once"
  first_year   | "Year 1"   | "over the first year"
  second_year  | "Year 2"   | "over the second year"
}

// The first and last periods in this span. The shock comes in period 0.
pub fn Span.periods(self, frequency: Frequency) -> (Int, Int) {
  year = frequency.per_year
  match self {
    :at_once => (0, 0)
    :first_year => (1, year)
    :second_year => (year + 1, 2 * year)
  }
}

pub fn Span.average(self, path: [F64], frequency: Frequency) -> F64 {
  (first, last) = @periods(frequency)
  mean(path[first..last + 1])
}
