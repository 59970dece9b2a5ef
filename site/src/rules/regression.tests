import ../testing/numbers { are_close, noise }

test "a line through four points, worked out by hand" {
  fit = Predictors([[0.0, 1.0, 2.0, 3.0]]).fit([1.0, 3.0, 2.0, 6.0])
  expect are_close([fit.intercept] + fit.weights, [0.9, 1.4])
  expect are_close(fit.residuals, [0.1, 0.7, -1.7, 0.9])
}

test "the residuals are what the weights leave, and no predictor could explain more" (seed: u16) {
  columns = List.filled_by(4, i => noise(Int(seed) * 5 + i, 30))
  target = noise(Int(seed) * 5 + 4, 30)
  fit = Predictors(columns).fit(target)
  left = List.filled_by(30, row => {
    target[row] - fit.intercept - dot(fit.weights, columns.map(column => column[row]))
  })

  expect are_close(fit.residuals, left)
  expect left.sum().abs() < 1e-9
  expect columns.all(column => dot(column, left).abs() < 1e-9)
}

test "weights are recovered from predictors in very different units" {
  large = noise(1, 40).map(value => 2e13 + 1e11 * value)
  small = noise(2, 40).map(value => 1e-6 * value)
  target = List.filled_by(40, row => 1e-11 * large[row] - 3e6 * small[row])
  weights = Predictors([large, small]).fit(target).weights
  expect are_close([weights[0] * 1e11, weights[1] / 1e6], [1.0, -3.0])
}

test "a predictor that the others add up to is named, and gets no weight" {
  (a, b, c) = (noise(1, 20), noise(2, 20), noise(3, 20))
  total = List.filled_by(20, row => a[row] + b[row] + 7.0)
  predictors = Predictors([a, b, total, c])
  expect predictors.redundant == [2]
  expect are_close(predictors.fit(c).weights, [0.0, 0.0, 0.0, 1.0])
}
