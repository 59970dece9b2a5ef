import random

// Whether two lists are the same, apart from rounding.
pub fn are_close(a: [F64], b: [F64], tolerance: F64 = 1e-9) -> Bool {
  if a.size != b.size { return false }
  for i, value in a {
    if not ((value - b[i]).abs() <= tolerance) { return false }
  }

  true
}

pub fn noise(seed: Int, count: Size) -> List<F64> {
  var rng = random.new(seed)
  List.filled_by(count, _ => rng.normal())
}
