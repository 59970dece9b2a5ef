import ../testing/numbers { SeriesCount, are_all_close, are_close, random_economy, small_economy }
import ./reference { Reference }

fn expect_as_reference(history: Paths, lags: Lags, gap: Gap = Gap {}) {
  model = Model(history.map(values => gap.cut_from(values)), lags, gap: gap)
  reference = Reference(history, lags, skipped: List.filled_by(gap.size, i => gap.at + i))
  for series, equation in model.equations {
    expect are_close([equation.intercept] + equation.weights, reference.weights[series])
    expect are_close(model.fitted(series), reference.fitted(series))
    expect are_close(
      model.covariance[series],
      List.filled_by(history.size, other => reference.covariance(series, other)),
    )
  }

  expect are_all_close(model.forecast(history, 24), reference.forecast(24))
}

test "the fit and the forecasts match the reference, with every number of lags" {
  expect_as_reference(random_economy(1, each(2, 5, 8), 200), each(1..=max_lags))
}

test "the fit and the forecasts of any economy match the reference" (
  seed: u16,
  count: SeriesCount,
  lags: Lags,
  extra_rows: u8,
) {
  rows = 2 * (count + 1) * lags + 10 + Int(extra_rows)
  expect_as_reference(random_economy(Int(seed), count, rows), lags)
}

test "they match it with a gap anywhere, even at an end or within the lags of one" {
  (at, size) = (each(0, 1, 3, 4, 30, 52, 53, 55, 56), each(1, 4))
  expect_as_reference(random_economy(1, 3, 56 + size), each(1, 3), gap: Gap { at, size })
}

test "a short economy whose forecast runs away matches the reference, and exact fractions" {
  history = random_economy(10, 6, 27)
  expect_as_reference(history, 1)
  expect are_close(Model(history, 1).forecast(history, 24)[1][23..], [-7488.365812922218])
}

test "the reference also fits the small economy, whose figures below are from exact fractions" {
  expect_as_reference(small_economy, 2)
}

test "the equations match the exact figures" {
  prices = Model(small_economy, 2).equations[1]
  expected = [2.076479, 0.446863, 0.285327, -0.214359, 0.017194, 0.268528, -0.143415]
  expect are_close([prices.intercept] + prices.weights, expected, tolerance: 1e-6)
}

test "the surprises' covariance matches the exact figures" {
  model = Model(small_economy, 2)
  expect are_close(model.covariance[0], [1.344919, 0.324238, 0.948862], tolerance: 1e-6)
  expect are_close(model.covariance[2], [0.948862, 0.154508, 0.767285], tolerance: 1e-6)
  expect model.correlation(0, 2).to_fixed(3) == "0.934"
}

test "the fitted values and the forecasts match the exact figures" {
  model = Model(small_economy, 2)
  fitted = model.fitted(0)
  expect fitted.size == 22
  expect are_close([fitted[0], fitted[21]], [2.452796, 0.786451], tolerance: 1e-6)
  expect are_close(
    model.forecast(small_economy, 3)[0],
    [1.229003, 1.832927, 2.161485],
    tolerance: 1e-6,
  )
  expect are_close(
    model.forecast(small_economy, 3)[2],
    [4.198213, 4.029291, 4.029701],
    tolerance: 1e-6,
  )
}

test "an echo is the change that a disturbance would make to the forecast" {
  model = Model(small_economy, 2)
  impact = [1.0, -2.0, 0.5]
  var disturbed = copy small_economy
  for series, size in impact { disturbed[series][23] += size }

  for series, path in model.echo(impact, 5) {
    with_it = model.forecast(disturbed, 5)[series]
    without_it = model.forecast(small_economy, 5)[series]
    expect are_close(path[1..], List.filled_by(5, i => with_it[i] - without_it[i]))
  }
}
