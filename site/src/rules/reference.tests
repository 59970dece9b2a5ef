// A slow, plain version of the arithmetic, for the tests to compare the real one with. It imports
// none of the program, and it gets there another way: by the normal equations, and with no Cholesky
// factorization. Keep it apart, or one slip would change both.

// A run of values for each series, as in `series[which][period]`.
type Series = List<List<F64>>

pub data Reference {
  history: Series,
  lags: Int,
  // The periods that are fitted.
  periods: List<Int>,
  // Each series' intercept, and then its weights by lag and by series.
  weights: List<List<F64>>,
  surprises: Series,
}

// A period isn't fitted if it's one of the `skipped`, or if any of its lags is.
pub fn Reference.new(history: Series, lags: Int, skipped: List<Int> = []) -> Reference {
  periods = List
    .filled_by(history[0].size - lags, row => lags + row)
    .filter(period => not skipped.any(other => period - lags <= other <= period))
  rows = periods.map(period => past_of(history, period, lags))
  targets = history.map(values => periods.map(period => values[period]))
  weights = least_squares(rows, targets)
  surprises =
    List.filled_by(history.size, series => { left_over(targets[series], rows, weights[series]) })

  Reference { history, lags, periods, weights, surprises }
}

pub fn Reference.covariance(self, a: Int, b: Int) -> F64 {
  @covariance_of(@surprises[a], @surprises[b])
}

// Each weight that was fitted uses up one row.
fn Reference.covariance_of(self, a: [F64], b: [F64]) -> F64 {
  sum_of_products(a, b) / F64(a.size - @weights[0].size)
}

pub fn Reference.fitted(self, series: Int) -> List<F64> {
  @periods.map(period => sum_of_products(@weights[series], past_of(@history, period, @lags)))
}

pub fn Reference.forecast(self, periods: Size) -> Series {
  @future(List.filled(@history.size, 0.0), periods)
}

// The responses to a shock, in its own period and the `periods` after it. They're the difference
// that it would make to the forecast. `order` lists the series from slow to fast.
pub fn Reference.responses(self, order: [Int], shock: Int, periods: Size) -> Series {
  place = order.find(shock) else panic("the shocked series is ranked")
  shocks = @unexplained(shock, order[..place])
  size = @covariance_of(shocks, shocks).sqrt()
  impact = @surprises.map(surprises => @covariance_of(surprises, shocks) / size)
  (with_it, without_it) = (@future(impact, periods + 1), @forecast(periods + 1))
  List.filled_by(@history.size, series => {
    List.filled_by(periods + 1, period => with_it[series][period] - without_it[series][period])
  })
}

// The response at once, and its averages over the first year and the second.
pub fn averages(path: [F64], per_year: Int) -> List<F64> {
  years = path[1..].chunks(per_year).list()
  [path[0], years[0].sum() / F64(per_year), years[1].sum() / F64(per_year)]
}

pub fn Reference.direction(self, series: Int, response: F64) -> Text {
  share = response / @covariance(series, series).sqrt()
  if share > 0.02 { "rises" } else if share < -0.02 { "falls" } else { "flat" }
}

// Standard errors, by series and then by period, or by span.
pub data ReferenceErrors { periods: Series, spans: Series }

// The delta method, just as it's defined. Each slope is found by nudging one weight or covariance.
pub fn Reference.errors(
  self,
  order: [Int],
  shock: Int,
  periods: Size,
  per_year: Int,
) -> ReferenceErrors {
  count = @history.size
  covariance = List.filled_by(count, a => List.filled_by(count, b => @covariance(a, b)))
  question = Question {
    slower: order[..order.find(shock) else panic("it's ranked")],
    shock,
    periods,
    per_year,
  }

  rows = @periods.map(period => past_of(@history, period, @lags))
  inverse = inverse_of_products(rows)

  by_weight = List.filled_by(count, series => List.filled_by(inverse.size, weight => {
    step = 1e-5 * (covariance[series][series] * inverse[weight][weight]).sqrt()
    var up = copy @weights, down = copy @weights
    up[series][weight] += step
    down[series][weight] -= step
    slopes(question.figures(up, covariance), question.figures(down, covariance), step)
  }))

  var pairs = List<(Int, Int)>()
  for a in 0..count {
    for b in 0..=a { pairs.push((a, b)) }
  }

  by_pair = pairs.map(((a, b)) => {
    step = 1e-7 * (covariance[a][a] * covariance[b][b]).sqrt()
    var up = copy covariance, down = copy covariance
    (up[a][b], down[a][b]) = (covariance[a][b] + step, covariance[a][b] - step)
    (up[b][a], down[b][a]) = (covariance[a][b] + step, covariance[a][b] - step)
    slopes(question.figures(@weights, up), question.figures(@weights, down), step)
  })

  errors = List.filled_by(by_pair[0].size, figure => {
    var variance = 0.0
    gradient = by_weight.map(equation => equation.map(slope => slope[figure]))
    for a, of_a in gradient {
      spread = inverse.map(row => sum_of_products(row, of_a))
      for b, of_b in gradient { variance += covariance[a][b] * sum_of_products(spread, of_b) }
    }

    for first, (i, j) in pairs {
      for second, (k, l) in pairs {
        together = covariance[i][k] * covariance[j][l] + covariance[i][l] * covariance[j][k]
        variance += by_pair[first][figure] * by_pair[second][figure] * together / F64(rows.size)
      }
    }

    variance.sqrt()
  })

  by_series = errors.chunks(periods + 4).list()
  ReferenceErrors {
    periods: by_series.map(figures => figures[..periods + 1].list()),
    spans: by_series.map(figures => figures[periods + 1..].list()),
  }
}

data Question { slower: List<Int>, shock: Int, periods: Size, per_year: Int }

// Each series' responses and then its three averages, for any weights and covariance.
fn Question.figures(self, weights: Series, covariance: Series) -> List<F64> {
  equations = @slower.map(a => @slower.map(b => covariance[a][b]) + [covariance[a][@shock]])
  explained = solved(equations).map(cells => cells[@slower.size])
  shared = covariance.map(row => row[@shock] - sum_of_products(explained, @slower.map(b => row[b])))

  lags = (weights[0].size - 1) / weights.size
  var paths = shared.map(value => List.filled(lags, 0.0) + [value / shared[@shock].sqrt()])
  for _ in 0..@periods {
    past = past_of(paths, paths[0].size, lags)
    for series, edit path in paths { path.push(sum_of_products(weights[series][1..], past[1..])) }
  }

  paths.flat_map(path => path[lags..] + averages(path[lags..], @per_year))
}

fn slopes(up: [F64], down: [F64], step: F64) -> List<F64> {
  List.filled_by(up.size, i => (up[i] - down[i]) / (2.0 * step))
}

// (X′X)⁻¹, for the rows of X.
fn inverse_of_products(rows: [List<F64>]) -> Series {
  count = rows[0].size
  columns = List.filled_by(count, column => rows.map(row => row[column]))
  equations = List.filled_by(count, a => {
    columns.map(other => sum_of_products(columns[a], other))
      + List.filled_by(count, b => if a == b { 1.0 } else { 0.0 })
  })

  solved(equations).map(cells => cells[count..].list())
}

// The share of a series' surprises that all the others' explain.
pub fn Reference.explained_share(self, series: Int) -> F64 {
  others = List.filled_by(@history.size, other => other).filter(other => other != series)
  own = @unexplained(series, others)
  1.0 - @covariance_of(own, own) / @covariance(series, series)
}

// The part of a series' surprises that the surprises of the `others` don't explain.
fn Reference.unexplained(self, series: Int, others: [Int]) -> List<F64> {
  own = @surprises[series]
  rows = List.filled_by(own.size, row => others.map(other => @surprises[other][row]))
  left_over(own, rows, least_squares(rows, [own])[0])
}

// The periods after the data ends, if only the first of them has any surprises.
fn Reference.future(self, first_surprises: [F64], periods: Size) -> Series {
  var paths = copy @history
  for period in 0..periods {
    past = past_of(paths, paths[0].size, @lags)
    for series, edit path in paths {
      surprise = if period == 0 { first_surprises[series] } else { 0.0 }
      path.push(sum_of_products(@weights[series], past) + surprise)
    }
  }

  paths.map(path => path[@history[0].size..].list())
}

// What a period is fitted to: a 1 for the intercept, and then each earlier period's values.
fn past_of(history: Series, period: Int, lags: Int) -> List<F64> {
  var past: List<F64> = [1.0]
  for lag in 1..=lags {
    for values in history { past.push(values[period - lag]) }
  }

  past
}

fn left_over(target: [F64], rows: [List<F64>], weights: [F64]) -> List<F64> {
  List.filled_by(target.size, row => target[row] - sum_of_products(weights, rows[row]))
}

// The weights for each target, from the normal equations.
fn least_squares(rows: [List<F64>], targets: Series) -> List<List<F64>> {
  count = rows[0].size
  columns = List.filled_by(count, column => rows.map(row => row[column]))
  sides = columns + targets
  equations = solved(columns.map(column => sides.map(other => sum_of_products(column, other))))
  List.filled_by(targets.size, target => equations.map(cells => cells[count + target]))
}

// Gauss-Jordan elimination, which leaves the solutions in place of the right-hand sides.
fn solved(take system: Series) -> Series {
  var equations = system
  for pivot in 0..equations.size {
    scaled = equations[pivot].map(cell => cell / equations[pivot][pivot])
    equations = equations.map(cells => {
      List.filled_by(cells.size, at => cells[at] - cells[pivot] * scaled[at])
    })

    equations[pivot] = scaled
  }

  equations
}

fn sum_of_products(a: [F64], b: [F64]) -> F64 {
  var total = 0.0
  for i in 0..a.size { total += a[i] * b[i] }
  total
}
