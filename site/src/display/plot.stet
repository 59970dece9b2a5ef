// The geometry of a chart, in the units of its SVG.

pub const width = 340.0
pub const height = 176.0
pub const left = 44.0
pub const right = 328.0
pub const top = 8.0
pub const bottom = 152.0

// Maps periods from 0 to `last_period` across the chart, and values from `low` to `high` up it.
pub data Plot { last_period: Int, low: F64, high: F64 }

// A plot that has room for all of these values.
pub fn Plot.around(values: [F64], last_period: Int) -> Plot {
  low = values.min() else panic("a chart has values")
  high = values.max() else panic("a chart has values")
  room = if high > low { (high - low) * 0.08 } else { max(high.abs(), 1.0) }
  Plot { last_period, low: low - room, high: high + room }
}

pub fn Plot.x(self, period: F64) -> F64 {
  (left + (right - left) * period / F64(@last_period)).round_to(1)
}

pub fn Plot.y(self, value: F64) -> F64 {
  (bottom - (bottom - top) * (value - @low) / (@high - @low)).round_to(1)
}

// The period that's nearest to a place across the chart.
pub fn Plot.period_at(self, x: F64) -> Int {
  ((x - left) / (right - left) * F64(@last_period)).round().to_int_clamped(0, @last_period)
}

// A round distance between ticks, which gives from two to seven of them.
pub fn Plot.step(self) -> F64 {
  least = (@high - @low) / 6.0
  power = 10.0.pow(least.log10().floor())
  power * ([1.0, 2.0, 5.0].first_where(times => power * times >= least) else 10.0)
}

pub fn Plot.ticks(self) -> List<F64> {
  step = @step()
  first = (@low / step).ceil()
  count = ((@high / step).floor() - first + 1.0).to_int_clamped(0, 7)
  List.filled_by(count, i => (first + F64(i)) * step)
}

// The SVG path through some values, of which the first is for the period `from`.
pub fn Plot.line(self, values: [F64], from: Int = 0) -> Text {
  "M" + @points(values, from).join("L")
}

// The SVG path through a value for each of some periods, with a gap wherever periods are missing.
pub fn Plot.broken_line(self, periods: [Int], values: [F64]) -> Text {
  var path = "", start = 0
  for i, period in periods {
    if periods.get(i + 1) == period + 1 { continue }
    path += @line(values[start..i + 1], from: periods[start])

    // A lone point is drawn only if it has a line to itself.
    if start == i { path += "L" + @points([values[i]], period)[0] }
    start = i + 1
  }

  path
}

// The SVG path round the area between two lines.
pub fn Plot.band(self, lowest: [F64], highest: [F64]) -> Text {
  "M" + (@points(highest, 0) + @points(lowest, 0).reversed()).join("L") + "Z"
}

// The SVG path of an upright bar in each period, from one line to another.
pub fn Plot.bars(self, lowest: [F64], highest: [F64]) -> Text {
  (bottoms, tops) = (@points(lowest, 0), @points(highest, 0))
  List.filled_by(tops.size, period => "M{bottoms[period]}L{tops[period]}").join("")
}

// The SVG path of a box round some periods, of the chart's full height. It reaches half a period
// beyond them, but not before period 0 nor after `limit`.
pub fn Plot.box(self, first: Int, last: Int, limit: Int) -> Text {
  (from, to) = (@x(max(F64(first) - 0.5, 0.0)), @x(min(F64(last) + 0.5, F64(limit))))
  "M{from.to_fixed(1)} {top}V{bottom}H{to.to_fixed(1)}V{top}Z"
}

fn Plot.points(self, values: [F64], from: Int) -> List<Text> {
  List.filled_by(values.size, i => "{@x(F64(from + i)).to_fixed(1)} {@y(values[i]).to_fixed(1)}")
}

test "a line runs from edge to edge, with high values at the top" {
  plot = Plot { last_period: 2, low: -1.0, high: 3.0 }
  expect plot.line([0.0, 3.0, -1.0]) == "M44.0 116.0L186.0 8.0L328.0 152.0"
  expect plot.line([1.0], from: 1) == "M186.0 80.0"
  expect plot.bars([0.0, -1.0], [0.0, 3.0]) == "M44.0 116.0L44.0 116.0M186.0 152.0L186.0 8.0"
  expect plot.ticks() == [-1.0, 0.0, 1.0, 2.0, 3.0]
  expect [0.0, 114.0, 116.0, 999.0].map(x => plot.period_at(x)) == [0, 0, 1, 2]
}

test "a broken line has a gap where periods are missing, and shows a lone point" {
  plot = Plot { last_period: 4, low: -1.0, high: 3.0 }
  expect plot.broken_line([0, 1, 4], [0.0, 3.0, -1.0])
    == "M44.0 116.0L115.0 8.0M328.0 152.0L328.0 152.0"
  expect plot.broken_line([], []) == ""
}

test "any values fit, and get at least two ticks" (a: i32, b: i32, power: i8) {
  values = [a, b].map(value => F64(value) * 10.0.powi(Int(power) % 20))
  plot = Plot.around(values, 16)
  expect plot.ticks().size >= 2
  expect (values + plot.ticks()).all(value => top <= plot.y(value) <= bottom)
}
