// The responses to one shock in every possible order. A shock depends only on which series are
// slower than it, and not on their order, so the 40,320 orders of eight series are just 128 cases.
import ./calendar { Frequency }
import ./conclusions { Conclusion, direction }
import ./level { Level }
import ./model { Model, Paths }
import ./ranking { Ranking }
import ./sampling { Errors, Sampling }
import ./shocks { responses }

pub type Survey { cases: List<Case>, frequency: Frequency }

// The curves that this many orders give, and their standard errors.
type Case { orders: Int, curves: Paths, errors: List<Errors> }

pub data Range { lowest: List<F64>, highest: List<F64> }

pub fn Survey.new(sampling: Sampling, shock: Int) -> Survey {
  (model, frequency) = (sampling.model, sampling.frequency)
  cases = placements(model.size(), shock).map(sides => Case {
    orders: factorial(sides.count(side => side < 0)) * factorial(sides.count(side => side > 0)),
    curves: responses(model, Ranking.by(sides), shock, frequency.horizon),
    errors: sampling.errors(Ranking.by(sides), shock),
  })

  Survey { cases, frequency }
}

// Every way to put each of the other series before the shock, as -1, or after it, as 1.
fn placements(count: Size, shock: Int) -> List<List<Int>> {
  var ways: List<List<Int>> = [[]]
  for series in 0..count {
    sides: List<Int> = if series == shock { [0] } else { [-1, 1] }
    ways = ways.flat_map(way => sides.map(side => way + [side]))
  }

  ways
}

fn factorial(n: Int) -> Int {
  if n <= 1 { 1 } else { n * factorial(n - 1) }
}

pub fn Survey.order_count(self) -> Int { @cases.sum(case => case.orders) }

// How many orders, including the one that it came from, find the same direction.
pub fn Survey.agreeing(self, model: Model, conclusion: Conclusion) -> Int {
  @cases.sum(case => {
    value = conclusion.span.average(case.curves[conclusion.series], @frequency)
    if direction(model, conclusion.series, value) == conclusion.reading.direction {
      case.orders
    } else {
      0
    }
  })
}

// The least and the most that any order makes of a series' response, in each period.
pub fn Survey.range(self, series: Int) -> Range {
  first = @cases[0].curves[series]
  var range = Range { lowest: first, highest: first }
  for case in @cases {
    for period, value in case.curves[series] {
      range.lowest[period] = min(range.lowest[period], value)
      range.highest[period] = max(range.highest[period], value)
    }
  }

  range
}

// A curve with its margin on either side.
pub fn Range.around(curve: [F64], errors: Errors, level: Level) -> Range {
  margins = errors.by_period.map(error => level.margin(error))
  Range {
    lowest: List.filled_by(curve.size, period => curve[period] - margins[period]),
    highest: List.filled_by(curve.size, period => curve[period] + margins[period]),
  }
}

// The lowest and the highest that each order's margin reaches, at the widest level.
pub fn Survey.extremes(self, series: Int) -> List<F64> {
  @cases.flat_map(case => {
    range = Range.around(case.curves[series], case.errors[series], :ninety_five)
    [range.lowest.min(), range.highest.max()].filter_map(extreme => extreme)
  })
}
