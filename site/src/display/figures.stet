// Numbers as they're shown.
import ../rules/conclusions { flat_share }

// Enough decimal places that a response which isn't flat never rounds to nothing.
pub fn places_for(typical_surprise: F64) -> Int { places_to_show(flat_share * typical_surprise) }

// A forecast is uncertain by a whole typical surprise, and is never judged to be flat or not. So it
// gets one place fewer than a response.
pub fn forecast_places(typical_surprise: F64) -> Int { places_for(typical_surprise * 10.0) }

// The decimal place of a number's first digit, or 0 if that comes before the point.
pub fn places_to_show(size: F64) -> Int { (-size.log10() - 1e-9).ceil().to_int_clamped(0, 60) }

// Writes a number with commas and a true minus sign. One that rounds to nothing has no sign.
pub fn plain(value: F64, places: Int) -> Text {
  digits = value.abs().to_fixed(places)
  (whole, fraction) = digits.cut('.')
  var text = if value < 0.0 and not is_all_zeros(digits) { "−" } else { "" }
  text += whole.to_int()?.with_commas() else whole
  if fraction is some(decimals) { text += ".{decimals}" }
  text
}

// Writes a change. A bare "0" is kept for one that's exactly zero.
pub fn signed(value: F64, places: Int) -> Text {
  if value == 0.0 { return "0" }
  text = plain(value, places_needed(value, places))
  if value > 0.0 and not is_all_zeros(text) { "+{text}" } else { text }
}

// Writes a value's margin, to at least as many places as `signed` gives the value.
pub fn margin(value: F64, size: F64, places: Int) -> Text {
  if size == 0.0 { return "±0" }
  "±" + plain(size, max(places_needed(value, places), places_needed(size, places)))
}

// What would round to nothing as a whole number gets one decimal.
fn places_needed(value: F64, places: Int) -> Int {
  if 0.0 < value.abs() < 0.5 { max(places, 1) } else { places }
}

pub fn with_margin(value: F64, margin_size: F64, places: Int) -> Text {
  "{signed(value, places)} {margin(value, margin_size, places)}"
}

fn is_all_zeros(digits: Str) -> Bool { digits.bytes.all(byte => byte is '0' | '.') }

// Writes a label for an axis whose ticks are `step` apart, in few characters.
pub fn tick(value: F64, step: F64) -> Text {
  if value.abs() < step / 2.0 { return "0" }
  for (unit, suffix) in [(1e12, "T"), (1e9, "B"), (1e6, "M"), (1e3, "k")] {
    if step >= unit / 2.0 {
      return plain(value / unit, places_to_show(step / unit)) + suffix
    }
  }

  places = places_to_show(step)
  if places > 5 { "{plain(value * 10.0.powi(places), 0)}e−{places}" } else { plain(value, places) }
}

expect [0.5, 0.3, 1.3, 400.0].map(places_for) == [2, 3, 2, 0]
expect [0.5, 0.3, 1.3, 400.0].map(forecast_places) == [1, 2, 1, 0]
expect [-1234.5, -0.001, 0.126].map(value => plain(value, 2)) == ["−1,234.50", "0.00", "0.13"]
expect [0.0, 0.001, 0.25, -0.25].map(value => signed(value, 2)) == ["0", "0.00", "+0.25", "−0.25"]

expect [with_margin(0.0, 0.0, 2), with_margin(0.0, 0.126, 2), with_margin(-0.25, 0.001, 2)]
  == ["0 ±0", "0 ±0.13", "−0.25 ±0.00"]

expect [with_margin(288.4, 1234.6, 0), with_margin(0.01, 2.34, 0)] == ["+288 ±1,235", "0.0 ±2.3"]

expect [tick(-0.15, 0.05), tick(1500.0, 500.0), tick(4e9, 2e9), tick(4e-7, 2e-7)]
  == ["−0.15", "1.5k", "4B", "4e−7"]
