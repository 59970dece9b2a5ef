// Decides whether some data can support response curves, and if not, why. No ranking is involved,
// so data is accepted in every order or in none.
import ./gap { Gap }
import ./logs { find_log, is_log }
import ./model { Lags, Model, Paths, max_lags, weight_count }
import ./regression { Predictors, variation }
import ./repeats { Repeat, find_repeat }

// The rows that have to be left over once the weights are fitted, to measure the surprises by.
pub const spare_rows = 10

// A series is a duplicate if the others' surprises leave less than this share of its own.
const least_own_share = 1e-3

// Rounding can leave a copy more than that, so it's looked for too, up to this many decimal places.
const most_places = 15

// A fit explodes if a surprise grows this many times over within `explosion_periods`.
const explosion_size = 1e6
const explosion_periods = 48

// A fit is stable if every echo is small from one of these periods to the other. They're late
// enough that a shock which builds for years has died away, and far enough apart that an echo which
// swings isn't just caught as it crosses zero.
const settled_from = 400
const settled_to = 424

// Some series, all of one length, with any skipped rows cut out at `gap`.
pub data Kept { series: Paths, gap: Gap = Gap {} }
  where series.is_empty() or gap.at <= series[0].size

// The numbers in these cases are series.
pub type Problem =
  | too_few_series
  | too_short
  | constant(series: Int)
  | duplicate(series: Int, of: List<Int>)
  | rounded(series: Int, from: Int)
  | repeated(Repeat)
  | logged(series: Int, of: Int)
  | predictable(series: Int)
  | entangled(series: Int)
  | explosive

// The series that might be left out to get past this problem.
pub fn Problem.suspects(self) -> List<Int> {
  match self {
    :constant(series) | :predictable(series) | :entangled(series) => [series]
    :duplicate(series, sources) => [series] + sources
    :rounded(series, source) | :logged(series, source) => [series, source]
    :repeated(repeat) => [repeat.series, repeat.source]
    :too_few_series | :too_short | :explosive => []
  }
}

pub type Outcome = ready(Model) | refused(Problem)

// Enough data is always counted in the rows that can be fitted.
pub fn fitted_rows_needed(series_count: Int, lags: Lags) -> Int {
  claim result == series_count * lags + 1 + 10

  weight_count(series_count, lags) + spare_rows
}

// The most lags that the kept rows are enough for.
pub fn most_lags(series_count: Size, kept: Size, gap: Gap) -> Lags? {
  require gap.at <= kept
  claim every lags: Lags {
    (gap.fitted_count(kept, lags) >= fitted_rows_needed(series_count, lags))
      == (lags <= (result else 0))
  }

  for lags in reverse 1..=max_lags {
    if gap.fitted_count(kept, lags) >= fitted_rows_needed(series_count, lags) { return lags }
  }

  none
}

spec fn has_copy(history: Paths) -> Bool {
  any later in 0..history.size {
    any earlier in 0..later { history[earlier] == history[later] }
  }
}

spec fn has_rounded_copy(history: Paths) -> Bool {
  any twin in 0..history.size {
    any source in 0..history.size {
      twin != source
        and any places in 0..=15 { is_rounding(history[twin], history[source], places) }
    }
  }
}

spec fn has_copy_or_log(columns: Paths) -> Bool {
  any a, one in columns {
    any b, other in columns { a != b and (is_copy(one, other) or is_log(one, other)) }
  }
}

pub spec fn is_copy(twin: [F64], source: [F64]) -> Bool {
  twin == source or any places in 0..=15 { is_rounding(twin, source, places) }
}

spec fn is_rounding(twin: [F64], source: [F64], places: Int) -> Bool {
  0 <= places <= 15
    and twin.size == source.size
    and every row, value in source { twin[row] == value.round_to(places) }
}

// Gives the first refusal that applies, in the order below. `history` is what's fitted. `columns`
// are what it was worked out from, and are looked at too, since a change or a growth rate would
// hide that one column was made from another.
pub fn screen(history: Kept, lags: Lags, columns: Kept = Kept { series: [] }) -> Outcome {
  spec count = history.series.size
  claim (result is :refused(:too_short))
    == (count >= 2
      and history.gap.fitted_count(history.series[0].size, lags) < fitted_rows_needed(count, lags))
  claim if count < 2 or has_copy(history.series) { result is :refused(_) }
  claim if has_rounded_copy(history.series) { result is :refused(_) }
  claim if has_copy_or_log(columns.series) { result is :refused(_) }
  claim if result is :refused(:logged(log, source)) {
    0 <= log < columns.series.size
      and 0 <= source < columns.series.size
      and is_log(columns.series[log], columns.series[source])
  }

  claim if result is :ready(model) {
    identical(model.history, history.series) and model.lags == lags and model.gap == history.gap
  }

  // With fewer rows to spare than series, some of the shocks would be made of rounding errors.
  claim if result is :ready(_) and count <= 10 {
    history.gap.fitted_count(history.series[0].size, lags) - (count * lags + 1) >= count
  }

  if history.series.size < 2 { return :refused(:too_few_series) }
  fitted = history.gap.fitted_count(history.series[0].size, lags)
  if fitted < fitted_rows_needed(history.series.size, lags) { return :refused(:too_short) }
  if find_constant(history.series) is some(problem) { return :refused(problem) }

  // A log may also pass for a plain duplicate, so it's named before any of those.
  if find_log(columns.series) is some((log, source)) { return :refused(:logged(log, source)) }
  if find_twin(history.series) is some(problem) { return :refused(problem) }

  model = Model(history.series, lags, gap: history.gap)
  if find_predictable(model) is some(problem) { return :refused(problem) }
  if find_duplicate(model) is some(problem) { return :refused(problem) }
  if model.entangled.first() is some(series) { return :refused(:entangled(series)) }
  if find_repeated(history) is some(problem) { return :refused(problem) }
  if not stays_within(model, 0, explosion_periods, explosion_size) { return :refused(:explosive) }
  if find_twin(columns.series) is some(problem) { return :refused(problem) }
  if find_repeated(columns) is some(problem) { return :refused(problem) }
  :ready(model)
}

// A history that's refused stays refused, and only a real log takes the place of its reason.
pub proof fn columns_only_add_refusals(history: Kept, lags: Lags, columns: Kept) {
  claim if screen(history, lags) returns alone
      and screen(history, lags, columns: columns) returns outcome {
    identical(outcome, alone)
      or (alone is :ready(_) and outcome is :refused(_))
      or outcome is :refused(:logged(_, _))
  }

  proof unfold screen
}

fn find_constant(history: Paths) -> Problem? {
  :constant(try history.find_where(values => is_constant(values)))
}

// The changes in 0.1, 0.2 and 0.3 differ by a rounding error, which doesn't count as moving.
fn is_constant(values: [F64]) -> Bool {
  values.all(value => (value - values[0]).abs() <= 1e-11 * values[0].abs())
    or variation(values) < 1e-100
}

// Looks for a series that's another one, exactly or rounded.
fn find_twin(history: Paths) -> Problem? {
  claim if has_copy(history) or has_rounded_copy(history) { result is not none }
  claim result is none or result is some(:duplicate(_, _) | :rounded(_, _))

  if find_copy(history) is some((later, earlier)) { return :duplicate(later, [earlier]) }
  (twin, source) = try find_rounded_copy(history)
  :rounded(twin, source)
}

fn find_copy(history: Paths) -> (Int, Int)? {
  claim (result is not none) == has_copy(history)

  for later, values in history {
    if history[..later].find(values) is some(earlier) { return (later, earlier) }
  }

  none
}

// Returns the rounded series, and then the one that it was rounded from.
fn find_rounded_copy(history: Paths) -> (Int, Int)? {
  claim if has_rounded_copy(history) { result is not none }
  claim if history.is_empty() { result is none }

  for twin in 0..history.size {
    for source in 0..history.size {
      if twin == source { continue }
      for places in 0..=most_places {
        if rounds_to(history[source], places, history[twin]) { return (twin, source) }
      }
    }
  }

  none
}

fn rounds_to(values: [F64], places: Int, rounded: [F64]) -> Bool {
  claim if is_rounding(rounded, values, places) { result }

  // Programs differ over halves, so 2.25 may have become either 2.2 or 2.3.
  nudge = 1e-6 / 10.0.powi(places)
  for row, value in values {
    if rounded[row] != value.round_to(places)
        and rounded[row] != (value - nudge).round_to(places)
        and rounded[row] != (value + nudge).round_to(places) {
      return false
    }
  }

  true
}

fn find_predictable(model: Model) -> Problem? {
  for series, equation in model.equations {
    if variation(equation.residuals) <= 1e-14 * variation(model.history[series]) {
      return :predictable(series)
    }
  }

  none
}

fn find_repeated(kept: Kept) -> Problem? {
  if kept.series.is_empty() { return none }
  :repeated(try find_repeat(kept.series, gap: kept.gap))
}

// A total or a copy usually comes after its sources, so the last series is the first suspect.
fn find_duplicate(model: Model) -> Problem? {
  for series in reverse 0..model.size() {
    if sources_of(model, series) is some(sources) { return :duplicate(series, sources) }
  }

  none
}

// Returns the series whose surprises add up to this one's, or none if it has surprises of its own.
fn sources_of(model: Model, series: Int) -> List<Int>? {
  others = List.filled_by(model.size(), other => other).filter(other => other != series)
  surprises = model.equations[series].residuals
  fit = Predictors(others.map(other => model.equations[other].residuals)).fit(surprises)
  if variation(fit.residuals) >= least_own_share * variation(surprises) { return none }

  var sources = List<Int>()
  for i, other in others {
    part = fit.weights[i].abs() * model.typical_surprise(other) / model.typical_surprise(series)
    if part > 0.05 { sources.push(other) }
  }

  sources
}

// Whether there's enough data for a fit, but not for a good one. The line is three rows for each
// weight, and the lags that a fit starts from count toward it once, with a stretch or without.
pub fn is_thin(model: Model) -> Bool {
  fitted = model.gap.fitted_count(model.history[0].size, model.lags)
  fitted + model.lags < 3 * weight_count(model.size(), model.lags)
}

// Whether every surprise's echo is no larger, once it has had time to settle, than it was at the
// start. That stands in for the long run, so an echo that grows very slowly can pass.
pub fn is_stable(model: Model) -> Bool { stays_within(model, settled_from, settled_to, 1.0) }

// Whether a typical surprise in any one series keeps them all within `limit` of their own typical
// surprises, from one period to another.
fn stays_within(model: Model, from: Size, to: Size, limit: F64) -> Bool {
  for source in 0..model.size() {
    var impact = List.filled(model.size(), 0.0)
    impact[source] = model.typical_surprise(source)
    for series, path in model.echo(impact, to) {
      bound = limit * model.typical_surprise(series)
      if not path[from..].all(value => value.abs() <= bound) { return false }
    }
  }

  true
}
