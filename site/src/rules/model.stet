// A vector autoregression, which fits each series to the recent past of them all. Nothing here
// knows of rankings. A series is always at its position in the data.
import ./gap { Gap }
import ./regression { Fit, Predictors }

pub const max_lags = 12

// How many periods back each equation looks.
pub type Lags = Int where 1 <= it <= max_lags

// A run of values for each series, as in `paths[series][period]`.
pub type Paths = List<List<F64>>

pub type Model {
  pub readonly lags: Lags,
  // What it was fitted to. Skipped rows were cut out first, so a model knows nothing of them.
  pub readonly history: Paths,
  pub readonly gap: Gap,
  // There's one for each series. Its residuals are that series' surprises, and its weights go by
  // lag and then by series.
  pub readonly equations: List<Fit>,
  // How the surprises move together.
  pub readonly covariance: List<List<F64>>,
  // The independent ways in which a unit of noise could have moved any equation's weights.
  pub readonly weight_shifts: List<List<F64>>,
  // The series whose past values tell nothing that the rest of the past doesn't.
  pub readonly entangled: List<Int>,
}
  claim @history.size == @equations.size and @covariance.size == @equations.size

// The number of weights in one equation, counting its intercept.
pub fn weight_count(series_count: Int, lags: Lags) -> Int { series_count * lags + 1 }

// Fits any data that has more rows than weights. See ./screening for what's fit to be shown.
pub fn Model.new(history: Paths, lags: Lags, gap: Gap = Gap {}) -> Model {
  claim identical(result.history, history) and result.lags == lags and result.gap == gap

  positions = gap.fitted_positions(history[0].size, lags)
  var pasts = Paths()
  for lag in 1..=lags {
    for values in history { pasts.push(positions.map(at => values[at - lag])) }
  }

  predictors = Predictors(pasts)
  equations = history.map(values => predictors.fit(positions.map(at => values[at])))
  freedom = F64(positions.size - weight_count(history.size, lags))
  covariance = equations.map(a => {
    equations.map(b => regression.dot(a.residuals, b.residuals) / freedom)
  })

  entangled = predictors.redundant.map(predictor => predictor % history.size)
  Model {
    lags,
    history,
    gap,
    equations,
    covariance,
    weight_shifts: predictors.weight_shifts(),
    entangled,
  }
}

pub fn Model.size(self) -> Size { @equations.size }

// The standard deviation of a series' surprises.
pub fn Model.typical_surprise(self, series: Int) -> F64 { @covariance[series][series].sqrt() }

pub fn Model.correlation(self, a: Int, b: Int) -> F64 {
  @covariance[a][b] / (@typical_surprise(a) * @typical_surprise(b))
}

// What the model expected of a series, one period ahead, in each row that was fitted.
pub fn Model.fitted(self, series: Int) -> List<F64> {
  (values, surprises) = (@history[series], @equations[series].residuals)
  positions = @gap.fitted_positions(values.size, @lags)
  List.filled_by(positions.size, i => values[positions[i]] - surprises[i])
}

// What the model expects in the periods after `past` ends.
pub fn Model.forecast(self, past: Paths, periods: Size) -> Paths {
  paths = @continued(past, @equations.map(equation => equation.intercept), periods)
  paths.map(path => path[path.size - periods..].list())
}

// Follows one period's disturbance through later ones. Each path starts with its `impact`.
pub fn Model.echo(self, impact: [F64], periods: Size) -> Paths {
  claim result.size == impact.size
  claim every series, path in result {
    path.size == periods + 1 and identical(path[0], impact[series])
  }

  @continued(impact.map(value => [value]), List.filled(impact.size, 0.0), periods)
}

// Adds periods to the end of each path. Anything before a path's start counts as zero.
fn Model.continued(self, start: Paths, intercepts: [F64], periods: Size) -> Paths {
  claim are_extended(start, result, periods)

  var paths = copy start
  for done in 0..periods {
    invariant are_extended(start, paths, done)

    next = List.filled_by(paths.size, series => intercepts[series] + @carried(paths, series))
    for series, edit path in paths { path.push(next[series]) }
  }

  paths
}

spec fn are_extended(start: Paths, paths: Paths, periods: Int) -> Bool {
  paths.size == start.size and every series, path in paths {
    path.size == start[series].size + periods
      and every period, value in start[series] { identical(path[period], value) }
  }
}

// What the recent past adds to a series' next value.
fn Model.carried(self, paths: Paths, series: Int) -> F64 {
  var total = 0.0
  for other, path in paths {
    for lag in 1..=min(@lags, path.size) {
      total += @equations[series].weights[(lag - 1) * paths.size + other] * path[path.size - lag]
    }
  }

  total
}
