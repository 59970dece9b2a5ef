// A run of a sheet's rows that the fit skips, such as those of a pandemic.
import json { Json }

// Both ends are included.
pub data Stretch { first: Size, last: Size } where first <= last

pub Stretch is Json

pub type End = first | last

pub fn Stretch.has(self, row: Int) -> Bool { @first <= row <= @last }

pub fn Stretch.row_at(self, end: End) -> Size {
  if end == :first { @first } else { @last }
}

// Puts one end at a row. The other end comes too if it would be passed, or if there was none.
pub fn with_end(stretch: Stretch?, end: End, row: Size) -> Stretch {
  claim result.row_at(end) == row
  claim match stretch {
    none => result.first == result.last
    some(was) if end == :first => result.last == if row > was.last { row } else { was.last }
    some(was) => result.first == if row < was.first { row } else { was.first }
  }

  was = stretch else Stretch { first: row, last: row }
  match end {
    :first => Stretch { first: row, last: max(was.last, row) }
    :last => Stretch { first: min(was.first, row), last: row }
  }
}
