import ./helpers { are_close, small_economy }

test "the equations match the reference" {
  prices = Model(small_economy, 2).equations[1]
  expected = [2.076479, 0.446863, 0.285327, -0.214359, 0.017194, 0.268528, -0.143415]
  expect are_close([prices.intercept] + prices.weights, expected, tolerance: 1e-6)
}

test "the surprises' covariance matches the reference" {
  model = Model(small_economy, 2)
  expect are_close(model.covariance[0], [1.344919, 0.324238, 0.948862], tolerance: 1e-6)
  expect are_close(model.covariance[2], [0.948862, 0.154508, 0.767285], tolerance: 1e-6)
  expect model.correlation(0, 2).to_fixed(3) == "0.934"
}

test "the fitted values and the forecasts match the reference" {
  model = Model(small_economy, 2)
  fitted = model.fitted(0)
  expect fitted.size == 22
  expect are_close([fitted[0], fitted[21]], [2.452796, 0.786451], tolerance: 1e-6)
  expect are_close(model.forecast(3)[0], [1.229003, 1.832927, 2.161485], tolerance: 1e-6)
  expect are_close(model.forecast(3)[2], [4.198213, 4.029291, 4.029701], tolerance: 1e-6)
}

test "an echo is the change that a disturbance would make to the forecast" {
  model = Model(small_economy, 2)
  impact = [1.0, -2.0, 0.5]
  var disturbed = copy model
  for series, size in impact { disturbed.history[series][23] += size }

  for series, path in model.echo(impact, 5) {
    (with_it, without_it) = (disturbed.forecast(5)[series], model.forecast(5)[series])
    expect are_close(path[1..], List.filled_by(5, i => with_it[i] - without_it[i]))
  }
}
