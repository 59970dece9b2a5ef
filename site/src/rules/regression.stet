// Least squares with an intercept, by modified Gram-Schmidt. That works on the columns themselves
// and never squares them, so it stays accurate for trending series and for very different units.

// A predictor adds nothing new if the earlier ones leave less than this share of its length.
const redundancy = 1e-7

pub data Fit { intercept: F64, weights: List<F64>, residuals: List<F64> }

// Predictors that have been made ready for fitting any number of targets.
pub type Predictors {
  axes: List<Axis> = [],
  means: List<F64>,
  // The predictors that the earlier ones explain. A fit gives them no weight.
  pub readonly redundant: List<Int> = [],
}

// What's new in one predictor. `direction` has length 1, and is at right angles to the earlier
// axes, along which the predictor has the `coordinates`.
type Axis { predictor: Int, direction: List<F64>, length: F64, coordinates: List<F64> }

pub fn mean(values: [F64]) -> F64 { values.sum() / F64(values.size) }

pub fn dot(a: [F64], b: [F64]) -> F64 {
  var total = 0.0
  for i, value in a { total += value * b[i] }
  total
}

// A list of zeros, with a 1 at one position.
pub fn unit(position: Int, size: Size) -> List<F64> {
  List.filled_by(size, i => if i == position { 1.0 } else { 0.0 })
}

// Returns the sum of the squared distances from the mean.
pub fn variation(values: [F64]) -> F64 {
  deviations = centered(values)
  dot(deviations, deviations)
}

fn centered(values: [F64]) -> List<F64> {
  middle = mean(values)
  values.map(value => value - middle)
}

pub fn Predictors.new(columns: [List<F64>]) -> Predictors {
  var predictors = Predictors { means: columns.map(column => mean(column)) }
  for predictor, column in columns {
    (coordinates, rest) = predictors.project(column)
    length = dot(rest, rest).sqrt()
    if length > redundancy * variation(column).sqrt() {
      direction = rest.map(value => value / length)
      predictors.axes.push(Axis { predictor, direction, length, coordinates })
    } else {
      predictors.redundant.push(predictor)
    }
  }

  predictors
}

// Splits a column, less its mean, into its coordinates along the axes and what's left over.
fn Predictors.project(self, column: [F64]) -> (List<F64>, List<F64>) {
  var coordinates = List<F64>(), rest = centered(column)
  for axis in @axes {
    along = dot(axis.direction, rest)
    for i, step in axis.direction { rest[i] -= along * step }
    coordinates.push(along)
  }

  (coordinates, rest)
}

pub fn Predictors.fit(self, target: [F64]) -> Fit {
  (coordinates, residuals) = @project(target)
  weights = @weights_for(coordinates)
  Fit { intercept: mean(target) - dot(weights, @means), weights, residuals }
}

// How the weights move when a target moves by 1 along each axis. Noise is independent from axis to
// axis, so the outer products of these add up to the weights' part of (X′X)⁻¹.
pub fn Predictors.weight_shifts(self) -> List<List<F64>> {
  List.filled_by(@axes.size, axis => @weights_for(unit(axis, @axes.size)))
}

fn Predictors.weights_for(self, coordinates: List<F64>) -> List<F64> {
  // Only the last predictor reaches along the last axis, so the weights are found backward.
  var remaining = copy coordinates, weights = List.filled(@means.size, 0.0)
  for i, axis in reverse @axes {
    weight = remaining[i] / axis.length
    weights[axis.predictor] = weight
    for earlier, along in axis.coordinates { remaining[earlier] -= weight * along }
  }

  weights
}
