import ../display/wording
import ../testing/numbers { are_close, noise }
import ../testing/setups { setup_of }

// Three rows of a column for each treatment.
fn treated(treatments: List<Treatment>) -> Setup {
  given: Paths = List.filled_by(treatments.size, i => [F64(i) * 100.0, 110.0, 99.0])
  setup_of(given, treatments: treatments)
}

test "a change or a growth rate costs every series its first row" {
  setup = treated([:as_given, :growth, :left_out, :change])
  expect setup.names() == ["S0", "S1 (% growth)", "S3 (change)"]
  expect are_close(setup.history().flat_map(it => it), [110.0, 99.0, 10.0, -10.0, -190.0, -11.0])
  expect treated([:left_out, :as_given]).history() == [[100.0, 110.0, 99.0]]
}

test "growth needs values above zero, and from one to eight series are used" {
  pair = treated([:as_given, :left_out])
  expect not pair.allows(0, :growth) and pair.allows(1, :growth)
  expect not pair.allows(0, :left_out)

  nine = Setup(treated(List.filled(9, Treatment.as_given)).sheet)
  expect nine.used().size == 8
  expect not nine.allows(8, :as_given) and nine.allows(7, :change) and nine.allows(7, :left_out)
}

// A level that grows from about `start`, by about `pace` of itself in each row.
fn growing(seed: Int, start: F64, pace: F64) -> List<F64> {
  var level = start
  noise(seed, 60).map(surprise => {
    level *= (pace * (1.0 + 2.0 * surprise)).exp()
    level
  })
}

fn logs_of(values: [F64], kind: Int) -> List<F64> {
  values.map(value => [value.ln(), 100.0 * value.ln(), value.log10()][kind])
}

fn written(values: [F64], places: Int) -> List<F64> {
  values.map(value => value.to_fixed(places).to_float() else panic("it's a number"))
}

// The title of the refusal, for columns that are named S0, S1 and so on.
fn refusal_of(history: Paths, treatments: List<Treatment>) -> Text? {
  setup = setup_of(history, treatments: treatments)
  match setup.fit() {
    :ready(_) => none
    :refused(problem) => wording.explain(problem, setup).title
  }
}

type Places = Int where 0 <= it <= 16

test "no series gets curves beside its log, however the two are rounded, placed or used" (
  seed: u16,
  places: (Places, Places),
  uses: (Treatment, Treatment),
  is_log_first: Bool,
) {
  (kind, pace) = (each(0..3), each(0.001, 0.05))
  truth = growing(Int(seed), 2000.0, pace)
  (series, log) = (written(truth, places.0), written(logs_of(truth, kind), places.1))
  other = noise(Int(seed) + 1, 60)
  (history, title) = if is_log_first {
    ([log, other, series], "S0 is the log of S2")
  } else {
    ([series, other, log], "S2 is the log of S0")
  }

  found = refusal_of(history, [uses.0, :as_given, uses.1])
  if uses.0 == :left_out or uses.1 == :left_out {
    expect found != title
  } else if log.all(value => value == log[0]) {
    expect found?.ends_with("never moves") == true
  } else {
    expect found == title
  }
}

test "a series gets curves beside the log of another" (seed: u16, places: Places) {
  series = written(growing(Int(seed), 2000.0, 0.01), places)
  log = written(logs_of(growing(Int(seed) + 1, 2000.0, 0.01), each(0..3)), 4)
  expect refusal_of([series, log], [:growth, :change]) is none
}

test "a log is found in small units too, and where the series is rounded to zero" {
  (start, places) = each((0.2, 0), (0.02, 1), (1e-20, 23), (1e15, 0))
  truth = growing(1, start, 0.05)
  history = [written(truth, places), written(logs_of(truth, each(0..3)), 4)]
  expect refusal_of(history, [:as_given, :as_given]) == "S1 is the log of S0"
}

test "too little data is still the first thing to be said of a series and its log" {
  truth = growing(1, 2000.0, 0.05)[..16].list()
  expect refusal_of([truth, logs_of(truth, 0)], [:as_given, :as_given])
    == "Too little data: 16 rows, and 17 are needed"
}
