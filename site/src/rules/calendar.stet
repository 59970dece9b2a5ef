// How long a row of data is, and the spans of time that conclusions are drawn about.
import json { Json }
import ./regression { mean }

// `horizon` is how many periods the curves are followed for.
pub table Frequency | per_year: Size | horizon: Size {
  month             | 12             | 48
  quarter           | 4              | 16
  year              | 1              | 8
}

pub Frequency is Json

pub table Span | label: Str | phrase: Str {
  at_once      | "At once"  | "at once"
  first_year   | "Year 1"   | "over the first year"
  second_year  | "Year 2"   | "over the second year"
}

// Averages a response over this span. The first year starts in the period after the shock.
pub fn Span.average(self, path: [F64], frequency: Frequency) -> F64 {
  year = frequency.per_year
  match self {
    :at_once => path[0]
    :first_year => mean(path[1..1 + year])
    :second_year => mean(path[1 + year..1 + 2 * year])
  }
}
