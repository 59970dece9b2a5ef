// Series to test with, and ways to compare the answers.
import random
import ../rules/model { Model, Paths }
import ../rules/ranking { Ranking }
import ../rules/setup { max_series }

// Whether two lists are the same, apart from rounding.
pub fn are_close(a: [F64], b: [F64], tolerance: F64 = 1e-9) -> Bool {
  if a.size != b.size { return false }
  for i, value in a {
    if not ((value - b[i]).abs() <= tolerance) { return false }
  }

  true
}

pub fn noise(seed: Int, count: Size) -> List<F64> {
  var rng = random.new(seed)
  List.filled_by(count, _ => rng.normal())
}

// Output, prices and a rate, for 24 periods. The tests' answers for them were worked out apart from
// this program, by solving the normal equations in exact fractions.
pub const small_economy: Paths = [
  [
    0.8, 0.8, 2.1, 1.2, 3.7, 2.8, 1.5, 1.7, 2.0, 1.7, 0.0, 1.3, 5.3, 1.8, 1.8, 0.8, 3.5, 2.5, 3.1,
    2.6, 2.7, 1.2, 1.2, 0.3,
  ],
  [
    3.0, 1.7, 2.8, 3.1, 3.7, 5.3, 3.6, 3.0, 3.4, 2.2, 2.1, 1.5, 2.7, 3.4, 3.3, 3.2, 2.8, 3.9, 3.7,
    3.9, 4.1, 4.0, 3.4, 2.3,
  ],
  [
    3.9, 3.6, 3.0, 2.9, 4.1, 4.0, 4.4, 4.4, 4.9, 5.1, 3.0, 3.2, 5.1, 4.3, 4.3, 3.4, 5.0, 4.2, 5.5,
    5.1, 6.1, 5.7, 5.5, 4.5,
  ],
]

// A model of random series, whose surprises are well correlated.
pub fn random_model(seed: Int, count: Size) -> Model {
  common = noise(seed, 60)
  history = List.filled_by(count, series => {
    own = noise(seed + 1000 * (series + 1), 60)
    List.filled_by(60, row => own[row] + common[row] * (F64(series) - 1.5))
  })

  Model(history, 2)
}

pub type SeriesCount = Int where 2 <= it <= max_series

// Random series that move slowly and lean on one another, to two decimal places. Their surprises
// share two common causes, so that every pair is correlated in a way of its own.
pub fn random_economy(seed: Int, count: Size, rows: Size) -> Paths {
  var rng = random.new(seed)
  exposures = List.filled_by(count, _ => (rng.normal(), rng.normal()))
  var history = List.filled(count, List<F64>()), gaps = List.filled(count, 0.0)
  for _ in 0..rows {
    (first, second) = (rng.normal(), rng.normal())
    gaps = List.filled_by(count, series => {
      surprise = exposures[series].0 * first + exposures[series].1 * second + rng.normal()
      0.85 * gaps[series] + 0.1 * gaps[(series + 1) % count] + surprise
    })

    for series, edit values in history { values.push((F64(series) + gaps[series]).round_to(2)) }
  }

  history
}

pub fn random_ranking(seed: Int, count: Size) -> Ranking {
  var rng = random.new(seed)
  Ranking.by(List.filled_by(count, _ => rng.below(1000)))
}

// Rounding grows with the paths, so those that go beyond 1 are compared to nine digits.
pub fn are_all_close(a: Paths, b: Paths) -> Bool {
  (actual, expected) = (a.flat_map(path => path), b.flat_map(path => path))
  size = max(expected.map(value => value.abs()).max() else 0.0, 1.0)
  a.map(path => path.size) == b.map(path => path.size)
    and are_close(actual, expected, tolerance: 1e-9 * size)
}

// 120 whole numbers under 1,000, which any other program can make too.
pub fn draws(seed: Int) -> List<F64> {
  var x = seed
  List.filled_by(120, _ => {
    x = 16807 * x % 2147483647
    F64(x % 1000)
  })
}

// 5,000 plus the running total of those.
pub fn running_total(seed: Int) -> List<F64> {
  var total = 5000.0
  draws(seed).map(draw => {
    total += draw
    total
  })
}
