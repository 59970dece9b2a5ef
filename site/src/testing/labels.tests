// Labels for the rows of a table.
import ../rules/calendar { Frequency }

pub const month_names: List<Text> = [
  "January", "February", "March", "April", "May", "June", "July", "August", "September", "October",
  "November", "December",
]

// The month of a row, as in "Jan", in a table that begins with one.
pub fn short_month(row: Int) -> Text { month_names[row % 12].first_bytes(3) }

pub fn quarters_from(year: Int, count: Size) -> List<Text> {
  List.filled_by(count, row => "{year + row / 4} Q{row % 4 + 1}")
}

pub fn months_from(year: Int, count: Size) -> List<Text> {
  List.filled_by(count, row => "{year + row / 12}-{(row % 12 + 1).zero_pad(2)}")
}

// Years, or row numbers.
pub fn counting_from(first: Int, count: Size) -> List<Text> {
  List.filled_by(count, row => "{first + row}")
}

// These run from 1990 Q1 to 2019 Q4, from 1990-01 to 1999-12, and from 1900 to 2019.
pub const quarters = quarters_from(1990, 120)
pub const months = months_from(1990, 120)
pub const years = counting_from(1900, 120)

// The usual ways to write the period that has this month, counting from the year 0.
pub fn forms_of(period: Int, frequency: Frequency) -> List<Text> {
  (year, month) = (period / 12, period % 12 + 1)
  (digits, name, day) = (month.zero_pad(2), month_names[month - 1], 1 + period % 5 / 2)
  short = if frequency == :quarter { "Q{(month + 2) / 3}" } else { "M{month}" }
  [
    "{year} {short}",
    "{short}-{year}",
    "{year}{short}",
    "{year}-{digits}",
    "{year}{digits}",
    "{year}{digits}01",
    "{year}-{digits}-28",
    "{month}/{day}/{year}",
    "0{day}.{digits}.{year}",
    "{28 + day}/{month}/{year}",
    "{name} {year}",
    "{year} {name.upper_ascii().utf8_lossy()}",
    "{day}-{name.first_bytes(3)}-{year}",
  ]
}

// `count` periods in a row, from any month. The fourteenth form is a bare year, or else "1990:1".
pub fn run_of(count: Size, start: u8, frequency: Frequency, form: Int) -> List<Text> {
  step = 12 / frequency.per_year
  List.filled_by(count, row => {
    period = 1990 * 12 + Int(start) + row * step
    bare = if frequency == :year { "" } else { ":{period % 12 / step + 1}" }
    (forms_of(period, frequency) + ["{period / 12}{bare}"])[form]
  })
}
