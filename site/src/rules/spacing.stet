// Whether some dates run on without a break. Each date is a count of months since the year 0.
import ./calendar { Frequency }

// How the dates go from one row to the next.
pub data Pace { frequency: Frequency, is_newest_first: Bool }

// Either every row keeps one pace, or `row` is the first that doesn't follow from the row above.
pub type Spacing = even(Pace) | broken(row: Int)

const paces: List<Pace> = Frequency.all.flat_map(frequency => {
  [false, true].map(is_newest_first => Pace { frequency, is_newest_first })
})

fn Pace.step(self) -> Int {
  months = 12 / @frequency.per_year
  if @is_newest_first { -months } else { months }
}

// How many rows follow from the row above at this pace.
fn Pace.kept_by(self, months: [Int]) -> Size {
  var count = 0
  for row in 1..months.size {
    if months[row] - months[row - 1] == @step() { count += 1 }
  }

  count
}

// How many rows keep the pace that most of them keep.
pub fn regularity(months: [Int]) -> Size { usual_pace(months).kept_by(months) }

// The first two rows can't be trusted to set the pace, since the hole may be between them.
fn usual_pace(months: [Int]) -> Pace {
  paces.max_by(pace => pace.kept_by(months)) else panic("there are paces")
}

pub fn spacing_of(months: [Int]) -> Spacing {
  // No period is missing or repeated, and the frequency is the true one.
  claim if result is :even(pace) { runs_evenly(months, pace) }
  claim if result is :broken(row) { 1 <= row < months.size }

  pace = usual_pace(months)
  for row in 1..months.size {
    if months[row] - months[row - 1] != pace.step() { return :broken(row) }
  }

  :even(pace)
}

pub spec fn runs_evenly(months: [Int], pace: Pace) -> Bool {
  every row in 1..months.size {
    months[row] - months[row - 1]
      == (if pace.is_newest_first { -1 } else { 1 }) * months_in(pace.frequency)
  }
}

spec fn months_in(frequency: Frequency) -> Int {
  match frequency {
    :month => 1
    :quarter => 3
    :year => 12
  }
}
