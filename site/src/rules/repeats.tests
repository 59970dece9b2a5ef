import ../testing/numbers { noise }

// Thirty rows, with `jumps` moves of two steps and then a single move of one.
fn coarse(jumps: Int) -> List<F64> {
  List.filled_by(30, row => 2.0 * F64(min(row, jumps) % 2) + if row > 20 { 1.0 } else { 0.0 })
}

test "it takes ten moves that rounding can't hide to call a series a repeat" {
  expect find_repeat([coarse(9), coarse(9).map(value => 7.0 * value)]) is none
  expect find_repeat([coarse(10), coarse(10).map(value => 7.0 * value)])
    == Repeat { series: 1, source: 0, delay: 0 }
}

test "a repeat may be up to twelve rows late" {
  (values, delay) = (noise(1, 60), each(1, 12, 13))
  found = find_repeat([values[..40].list(), values[delay..delay + 40].list()])
  expect found == if delay <= 12 { some(Repeat { series: 0, source: 1, delay }) } else { none }
}

test "a slow series repeats an earlier one that's coarse" {
  wave = List.filled_by(122, row => 2.2 * (F64(row) / 6.0).sin())
  expect find_repeat([wave[2..].map(value => value.round()), wave[..120].list()])
    == Repeat { series: 1, source: 0, delay: 2 }
}

test "a series that's a step further off than rounding allows, in one row, isn't a repeat" {
  source = noise(1, 200).map(value => 3.0 * value)
  var twin = source.map(value => value.round())
  expect find_repeat([source, twin]) is not none

  twin[100] += each(-2.0, 2.0)
  expect find_repeat([source, twin]) is none
}

test "a marker of when a series is below zero isn't a repeat of it" {
  growth = noise(1, 80)
  expect find_repeat([growth, growth.map(value => if value < 0.0 { 1.0 } else { 0.0 })]) is none
}

test "two steady trends aren't repeats, though they keep within a step of one line" {
  history = [1, 2].map(
    seed => List.filled_by(40, row => (3.3 * F64(row) + 0.1 * noise(seed, 40)[row]).round())
  )
  expect least_slope(history[0], history[1]) is not none and find_repeat(history) is none
}

// Whether each pair of points allows this slope.
fn allows(points: [(i8, i8)], slope: F64) -> Bool {
  points.all(a => {
    points.all(b => F64(a.1) - F64(b.1) - slope * (F64(a.0) - F64(b.0)) <= 1.002 * (1.0 + slope))
  })
}

test "a slope is found just when some line passes every point" (
  first: (i8, i8),
  rest: List<(i8, i8)>,
) {
  points = ([first] + rest).map(((x, y)) => (x % 5, x % 5 + y % 3))
  found = least_slope(points.map(point => F64(point.0)), points.map(point => F64(point.1)))

  // The points are under 9 apart across and 13 up, so these are all the slopes that could be least.
  slopes = List.filled_by(13 * 9, it => F64(it / 9) / F64(it % 9 + 1))
  expect found == slopes.filter(slope => allows(points, slope)).min()
}

test "a late repeat is found across a gap, whether that's shorter or longer than the delay" {
  // These leave just twelve pairs of rows at a delay of 12. In the first, all but one span the gap.
  (size, rows) = each((1, 26), (4, 32), (13, 49))
  (values, delay, gap) = (noise(1, 61), each(1, 4, 12), Gap { at: 12, size })
  history = [0, delay].map(from => gap.cut_from(values[from..from + rows]))
  expect find_repeat(history, gap: gap) == Repeat { series: 0, source: 1, delay }
}
