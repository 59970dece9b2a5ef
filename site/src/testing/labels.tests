// Labels for the rows of a table.

pub const month_names: List<Text> = [
  "January", "February", "March", "April", "May", "June", "July", "August", "September", "October",
  "November", "December",
]

// The month of a row, as in "Jan", in a table that begins with one.
pub fn short_month(row: Int) -> Text { month_names[row % 12].first_bytes(3) }

pub fn quarters_from(year: Int, count: Size) -> List<Text> {
  List.filled_by(count, row => "{year + row / 4} Q{row % 4 + 1}")
}

pub fn months_from(year: Int, count: Size) -> List<Text> {
  List.filled_by(count, row => "{year + row / 12}-{(row % 12 + 1).zero_pad(2)}")
}

// Years, or row numbers.
pub fn counting_from(first: Int, count: Size) -> List<Text> {
  List.filled_by(count, row => "{first + row}")
}

// These run from 1990 Q1 to 2019 Q4, from 1990-01 to 1999-12, and from 1900 to 2019.
pub const quarters = quarters_from(1990, 120)
pub const months = months_from(1990, 120)
pub const years = counting_from(1900, 120)
