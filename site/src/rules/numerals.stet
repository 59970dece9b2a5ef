// Numbers as spreadsheets and statistical offices write them.
import unicode

// Anything larger is more likely a mistake than an economy.
const largest = 1e18

pub type DecimalMark = point | comma

const gaps: List<Text> = ["", ".", "..", "...", "-", "na", "n/a", "#n/a", "nan", "null"]

// Whether a cell is one of the usual ways to say that there's no value.
pub fn is_gap(cell: Str) -> Bool { gaps.has(cell.lower_ascii()) }

// Reads a number such as "-1,234.5", "−0.3" or "2.5%". A percentage keeps its face value.
pub fn read(cell: Str, mark: DecimalMark) -> F64? {
  claim if result is some(value) { value.abs() <= largest }

  (decimal, grouping) = if mark == :point { (".", ",") } else { (",", ".") }
  text = (cell.strip_suffix("%") else cell).trim().replace("−", "-")
  (whole, fraction) = text.cut_text(decimal)
  var digits = try without_grouping(whole, grouping)
  if fraction is some(decimals) { digits += ".{decimals}" }
  value = try digits.to_float()
  if value.abs() <= largest { value } else { none }
}

pub fn is_number(cell: Str) -> Bool {
  read(cell, :point) is not none or read(cell, :comma) is not none
}

// Whether these are whole numbers that go up by one throughout, or down.
pub fn are_row_numbers(cells: [Text]) -> Bool {
  numbers = cells.filter_map(cell => cell.to_int().map(number => F64(number)))
  if numbers.size < max(cells.size, 1) { return false }
  steps = List.filled_by(numbers.size - 1, i => numbers[i + 1] - numbers[i])
  steps.all(step => step == 1.0) or steps.all(step => step == -1.0)
}

// Whether a cell is a number, perhaps with a currency sign, brackets or spaces between thousands.
// Only plain numbers are read, but the others are no labels.
pub fn is_amount(cell: Str) -> Bool {
  if is_number(cell) { return true }
  if cell.count("(") != cell.count(")") { return false }
  (before, rest) =
    unicode.split_prefix_where(cell, letter => not letter.is_digit() and letter != '.')
  (number, after) = unicode.split_suffix_where(rest, letter => not letter.is_digit())
  if not is_trimming(before) or not is_trimming(after) { return false }

  spaced = unicode.words(number).join(" ")
  (whole, fraction) = unicode.split_prefix_where(spaced, letter => letter is not ('.' | ','))
  is_number("{without_grouping(whole, " ") else whole}{fraction}")
}

// Whether some text could stand beside an amount's digits. A dollar may have capitals, as in "US$".
fn is_trimming(text: Str) -> Bool {
  text.char_list().all(letter => {
    letter is '(' | ')' | '[' | ']' | '+' | '-' | '−' | '%'
      or letter.is_space()
      or unicode.category(letter) == :currency_symbol
      or (letter is 'A'..='Z' and text.has('$'))
  })
}

// Returns none unless the groups are thousands, so that "1,5" is never taken for 15.
fn without_grouping(whole: Str, grouping: Str) -> Text? {
  groups = whole.split_text(grouping).list()
  if groups.size == 1 { return whole }
  leading = groups[0].strip_prefix("-") else groups[0].strip_prefix("+") else groups[0]
  if not (1 <= leading.size <= 3) or leading.starts_with("0") { return none }
  are_thousands = groups[1..].all(group => group.size == 3 and group.parse_digits(10) is not none)
  if are_thousands { groups.join("") } else { none }
}

// The mark under which more of these cells are numbers. A tie, as for "1,250", goes to `usual`.
pub fn likeliest_mark(cells: [Text], usual: DecimalMark) -> DecimalMark {
  by_point = cells.count(cell => read(cell, :point) is not none)
  by_comma = cells.count(cell => read(cell, :comma) is not none)
  if by_point == by_comma { return usual }
  if by_point > by_comma { :point } else { :comma }
}

test "numbers are read as people write them" {
  cells: List<Text> = ["-1,234.5", "−0.3", "2.5 %", "+1e3", ".5", "7"]
  expect cells.filter_map(cell => read(cell, :point)) == [-1234.5, -0.3, 2.5, 1000.0, 0.5, 7.0]
  expect read("1.234,5", :comma) == 1234.5
}

test "what isn't plainly a number isn't read" {
  cell = each("1,5", "0,125", "12,34.5", "1.2.3", "1e99", "inf", "2020Q1", "2020-01", "", "%")
  expect read(cell, :point) is none
}

test "a mark groups thousands just where it could have been written for that" (last: u8) {
  (sign, whole) = (each("", "+", "-", "−"), each(0, 7, 70, 700, 7000))
  digit = last % 10
  rest = each("{digit}", "5{digit}", "25{digit}", "125{digit}", "5e{digit}")
  (mark, grouping) = each((DecimalMark.point, ","), (DecimalMark.comma, "."))
  found = read("{sign}{whole}{grouping}{rest}", mark)
  if 1 <= whole <= 999 and rest == "25{digit}" {
    expect found?.abs() == F64(1000 * whole + 250 + Int(digit))
  } else {
    expect found is none
  }
}

test "the decimal mark goes by the cells that can only be read one way" {
  expect likeliest_mark(["1,250", "0,5"], :point) == :comma
  expect likeliest_mark(["1.250", "0.5"], :comma) == :point
  expect likeliest_mark(["1,250", "999"], :point) == :point
}
