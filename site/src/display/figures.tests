// Whether a figure is this value, to as many places as it has, and is a bare 0 only for zero.
fn is_true(figure: Str, value: F64) -> Bool {
  digits = figure.replace("−", "-").replace(",", "").replace("±", "")
  shown = digits.to_float() else return false
  half_a_place = 0.5 / 10.0.powi(digits.cut('.').1?.size else 0)
  (shown - value).abs() <= half_a_place * (1.0 + 1e-6) and (digits == "0") == (value == 0.0)
}

test "every response and margin is right to its last digit, at any size" (digits: i16, size: u16) {
  (places, shift, margin_shift) = (each(0..4), each(0..7), each(0..7))
  (value, margin_size) = (F64(digits) / 10.0.powi(shift), F64(size) / 10.0.powi(margin_shift))
  (response, rest) = with_margin(value, margin_size, places).cut(' ')
  expect is_true(response, value) and is_true(rest else "", margin_size)
}

test "only what would round to nothing as a whole number gets a decimal" {
  expect [0.49, -0.49, 0.5, -0.5].map(value => with_margin(value, 1.26, 0))
    == ["+0.5 ±1.3", "−0.5 ±1.3", "+1 ±1", "−1 ±1"]
  expect [0.24, 0.5].map(size => with_margin(2.2, size, 0)) == ["+2 ±0.2", "+2 ±1"]
  expect with_margin(0.04, 0.04, 1) == "0.0 ±0.0"
}
