// How sure a margin of sampling error is meant to be.
import json { Json }

// `errors` is how many standard errors wide a margin is, on each side.
pub table Level | percent: Int | errors: F64 {
  sixty_eight   | 68           | 0.9945
  ninety        | 90           | 1.6449
  ninety_five   | 95           | 1.9600
}

pub Level is Json

pub fn Level.margin(self, standard_error: F64) -> F64 {
  claim if standard_error == 0.0 { result == 0.0 }

  standard_error * @errors
}

// Whatever is beyond a margin is beyond the margin at every lower level too.
pub proof fn margins_widen(size: F64, error: F64) {
  require size > 0.0
  claim if size > error * 1.9600 { size > error * 1.6449 }
  claim if size > error * 1.6449 { size > error * 0.9945 }

  if error >= 0.0 {
    prove error * 0.9945 <= error
    prove error <= error * 1.6449
  } else if error < 0.0 {
    prove error * 0.9945 <= 0.0
  }
}
