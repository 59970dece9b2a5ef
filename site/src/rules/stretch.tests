// What a stretch does to the fit.
import ../display/wording
import ../testing/numbers { are_all_close, are_close, noise, random_economy }
import ../testing/setups { setup_of }
import ./model { Lags, Paths }
import ./reference { Reference }
import ./repeats { Repeat }
import ./screening { Problem }
import ./setup { Setup, Treatment }

const rows = 90

type Row = Int where 0 <= it < rows

fn between(a: Row, b: Row) -> Stretch { Stretch { first: min(a, b), last: max(a, b) } }

// Three series that stay above zero, so that they have growth rates.
fn economy(seed: Int) -> Paths {
  random_economy(seed, 3, rows).map(values => values.map(value => (value + 60.0).round_to(2)))
}

fn with_inside(values: [F64], stretch: Stretch, others: [F64]) -> List<F64> {
  List.filled_by(values.size, row => if stretch.has(row) { others[row] } else { values[row] })
}

fn problem_of(setup: Setup) -> Problem? {
  if setup.fit() is :refused(problem) { problem } else { none }
}

test "any stretch is fitted and forecast as the reference does it, or leaves too little data" (
  seed: u16,
  ends: (Row, Row),
  lags: Lags,
  treatment: Treatment,
) {
  stretch = between(ends.0, ends.1)
  setup = Setup { ..setup_of(economy(Int(seed)), treatments: [treatment], stretch: stretch), lags }

  // The history's period p is the sheet's row p + start, and a change there is taken from row p.
  (history, start) = (setup.history(), if treatment is :change | :growth { 1 } else { 0 })
  periods = List.filled_by(rows - start, period => period)
  skipped = periods.filter(period => stretch.has(period + start) or stretch.has(period))
  fitted = periods[lags..].filter(period => not skipped.any(it => period - lags <= it <= period))
  expect setup.fitted_rows() == fitted.map(period => period + start)

  weights = history.size * lags + 1
  expect (problem_of(setup) is some(:too_short)) == (fitted.size < weights + 10)
  if fitted.size < 2 * weights + 10 { return }

  :ready(model) = setup.fit() else panic("a sound economy is accepted")
  reference = Reference(history, lags, skipped: skipped)
  for series in 0..history.size {
    expect are_close(model.fitted(series), reference.fitted(series), tolerance: 1e-6)
    expect are_close(
      model.covariance[series],
      List.filled_by(history.size, other => reference.covariance(series, other)),
    )
  }

  expect are_all_close(model.forecast(history, 4), reference.forecast(4))
}

test "no number in the stretch changes the model or the refusal" (
  seed: u16,
  ends: (Row, Row),
  treatment: Treatment,
) {
  (given, stretch) = (economy(Int(seed)), between(ends.0, ends.1))
  others =
    each(List.filled(rows, 1e18), List.filled(rows, 1e-11), noise(1, rows).map(it => it.exp()))
  altered = given.map(values => with_inside(values, stretch, others))
  expect setup_of(altered, treatments: [treatment], stretch: stretch).fit()
    == setup_of(given, treatments: [treatment], stretch: stretch).fit()
}

test "a stretch at either end is as if the table stopped short of it" (
  seed: u16,
  row: Row,
  treatment: Treatment,
) {
  (given, is_at_start) = (economy(Int(seed)), each(true, false))
  stretch = if is_at_start { between(0, row) } else { between(row, rows - 1) }
  shorter =
    given.map(values => if is_at_start { values[row + 1..].list() } else { values[..row].list() })
  cut = setup_of(shorter, treatments: [treatment])
  whole = setup_of(given, treatments: [treatment], stretch: stretch)
  expect whole.fitted_count(whole.lags) == cut.fitted_count(cut.lags)
  match whole.fit() {
    :refused(problem) => expect problem_of(cut) == problem
    :ready(model) => {
      :ready(other) = cut.fit() else panic("both are accepted")
      expect model.equations == other.equations and model.covariance == other.covariance
      expect screening.is_thin(model) == screening.is_thin(other)
    }
  }
}

test "a flaw in the other rows is refused, whatever the stretch has" {
  (given, stretch) = (economy(1), between(40, 43))
  source = given[0]
  (flawed, problem) = each(
    (List.filled(rows, 0.0), Problem.constant(1)),
    (source, Problem.duplicate(1, [0])),
    (source.map(value => value.round()), Problem.rounded(1, 0)),
    (source.map(value => value.ln().round_to(4)), Problem.logged(1, 0)),
    (
      source[rows - 7..] + source[..rows - 7],
      Problem.repeated(Repeat { series: 1, source: 0, delay: 7 }),
    ),
  )

  pair: Paths = [source, with_inside(flawed, stretch, each(flawed, given[1]))]
  expect problem_of(setup_of(pair, treatments: [each(:as_given, :change)], stretch: stretch))
    == problem
}

test "a number in the stretch still rules out a growth rate" {
  (given, stretch) = (economy(1), between(40, 40))
  setup =
    setup_of([with_inside(given[0], stretch, List.filled(rows, -1.0)), given[1]], stretch: stretch)
  expect not setup.allows(0, :growth) and setup.allows(1, :growth)
}

test "a stretch may be the whole of a table, even one with a single row" {
  (size, treatment) = (each(1, 2, rows), each(Treatment.as_given, :change))
  given = economy(1).map(values => values[..size].list())
  setup = setup_of(given, treatments: [treatment], stretch: between(0, size - 1))
  expect setup.fitted_rows().is_empty() and problem_of(setup) == :too_short
  expect wording.explain(:too_short, setup).title
    == "Too little data: 0 rows to fit, and 17 are needed"
}
