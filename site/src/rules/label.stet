// Reads one row's label. Dates come in too many forms to read them all, but nearly all have a
// four-digit year, and the usual ones have a month or a quarter beside it. What a whole column of
// labels says is in ./dates.
import ./numerals { is_number }

pub type Form =
  // A year and nothing else, as in "2019".
  | year(Int)
  // A year and a part of it, as in "2019 Q4", "Oct 2019", "201910" or "01/10/2019".
  | period(year: Int, part: Part)
  // A year among words that aren't known, as in "2019 IV" or "Total 2019".
  | unread(year: Int)
  // No year, as in "Oct-19", "17" or "Total".
  | yearless

pub type Part =
  | month(Int)
  | quarter(Int)
  // The number in "1990:1" or "199001", which may be a month or a quarter.
  | bare(Int)
  // The numbers in "01/10/2019", of which either may be the month.
  | day_and_month(first: Int, second: Int)

pub type Label { pub readonly text: Text, pub readonly form: Form }

const month_names: List<Text> = [
  "january", "february", "march", "april", "may", "june", "july", "august", "september", "october",
  "november", "december",
]

pub fn Label.new(text: Str) -> Label { Label { text, form: form_of(text) } }

pub fn Label.year(self) -> Int? {
  match @form {
    :year(year) | :period(year, _) | :unread(year) => year
    :yearless => none
  }
}

pub fn form_of(text: Str) -> Form {
  year = year_in(text) else return :yearless
  if text.size == 4 { return :year(year) }
  if part_in(text) is some(part) { :period(year, part) } else { :unread(year) }
}

// A year is four digits on their own, or the first four of six or eight.
fn year_in(text: Str) -> Int? {
  var start = 0
  for end in 0..=text.size {
    if end < text.size and text[end].is_digit() { continue }
    if end - start is 4 | 6 | 8
        and text.bytes[start..start + 4].parse_digits(10) is some(year)
        and 1200 <= year < 2200 {
      return year
    }

    start = end + 1
  }

  none
}

// The month or the quarter beside a year, if it's in a known form.
fn part_in(text: Str) -> Part? {
  if text.parse_digits(10) is not none { return part_after_year(text) }

  // In "2019.5", that may be a half or May.
  if is_number(text) and text.to_int() is none { return none }

  all_words = words_of(text)
  words = all_words.filter(word => word != "q" and word != "m")
  at = try words.find_where(word => year_in(word) is not none)
  if words[at].size > 4 { return part_after_year(words[at]) }

  match if at == 0 { words[1..min(words.size, 2)] } else { words[..at] } {
    [word] => {
      if month_named(word) is some(month) { return :month(month) }
      numbered_part(text, all_words, try word.to_int())
    }
    [first, second] => {
      if (month_named(second) else month_named(first)) is some(month) { return :month(month) }
      :day_and_month(try first.to_int(), try second.to_int())
    }
    else => none
  }
}

// Reads the 10 in "201910" or "20191001". Only with a day after it is it surely a month.
fn part_after_year(digits: Str) -> Part? {
  number = try digits.bytes[4..6].parse_digits(10)
  if digits.size == 6 { :bare(number) } else { :month(number) }
}

// A Q marks a number as a quarter. An M, a day or the form 2019-04 marks it as a month.
fn numbered_part(text: Str, words: [Text], number: Int) -> Part {
  match words {
    ["q", ..] | [_, "q", ..] => :quarter(number)
    ["m", ..] | [_, "m", ..] | [_, _, "m"] => :month(number)
    [_, _, day, ..] if day.to_int() is not none => :month(number)
    [year, _, ..] if text.starts_with("{year}-0") => :month(number)
    else => :bare(number)
  }
}

// Splits "2019M10" into "2019", "m" and "10".
pub fn words_of(text: Str) -> List<Text> {
  var spaced = "", was_digit = false
  for letter in text.lower_ascii().chars {
    if letter.is_digit() != was_digit { spaced += " " }
    was_digit = letter.is_digit()
    spaced.push_char(if letter is '-' | '/' | '.' | ',' | ':' | '_' { ' ' } else { letter })
  }

  spaced.split(' ').list().filter(word => word != "").map(word => Text(word))
}

// Takes three or more letters of a month's English name, in lower case.
pub fn month_named(word: Str) -> Int? {
  if word.size < 3 { return none }
  1 + try month_names.find_where(name => name.starts_with(word))
}

pub fn Part.number(self, is_day_first: Bool) -> Int {
  match self {
    :month(number) | :quarter(number) | :bare(number) => number
    :day_and_month(first, second) => if is_day_first { second } else { first }
  }
}

// Some offices give a year's average as its month 13, or its quarter 5.
pub fn Part.exists(self, is_day_first: Bool) -> Bool {
  1 <= @number(is_day_first) <= if self is :quarter(_) { 4 } else { 12 }
}

test "years are found in the usual forms of date" {
  expect Label(each("2019 Q4", "Q4-2019", "01/10/2019", "2019-10-01", "201910", "2019M10")).year()
    == 2019
  expect Label(each("Oct-19", "17", "43739", "")).year() is none
}

test form_of {
  "2019"       => :year(2019)
  "2019 Q4"    => :period(2019, :quarter(4))
  "Oct 2019"   => :period(2019, :month(10))
  "201910"     => :period(2019, :bare(10))
  "20191001"   => :period(2019, :month(10))
  "01/10/2019" => :period(2019, :day_and_month(1, 10))
  "2019.5"     => :unread(2019)
  "Total 2019" => :unread(2019)
  "Total"      => :yearless
}
