import random
import ../testing/numbers { SeriesCount, noise, random_economy, small_economy }
import ./reference { Reference }

fn problem_with(history: Paths, lags: Lags = 1) -> Problem? {
  match screen(Kept { series: history }, lags) {
    :ready(_) => none
    :refused(problem) => problem
  }
}

fn compounding(factor: F64, rows: Size = 40) -> List<F64> {
  var level = 10.0
  noise(9, rows).map(surprise => {
    level = level * factor + surprise
    level
  })
}

const a = noise(1, 40)
const b = noise(2, 40)
const c = noise(3, 40)

test "data is accepted from exactly the number of rows that it's said to need" {
  expect problem_with(small_economy.map(values => values[..19].list()), lags: 2) is none
  expect problem_with(small_economy.map(values => values[..18].list()), lags: 2) == :too_short
  expect Gap {}.fitted_count(18, 2) == 16 and fitted_rows_needed(3, 2) == 17
  expect problem_with([[], []]) == :too_short
  expect Gap {}.fitted_count(0, 1) == 0 and fitted_rows_needed(2, 1) == 13
}

test "independent series are accepted, in any units" (seed: u16, lags: Lags, power: i8) {
  unit = 10.0.powi(Int(power) % 13)
  history = [noise(Int(seed), 90), noise(Int(seed) + 1, 90).map(value => unit * (value + 50.0))]
  expect problem_with(history, lags: lags) is none
}

test "there have to be two series" {
  expect problem_with([]) == :too_few_series
  expect problem_with([a]) == :too_few_series
}

test "a series that never moves is refused" {
  expect problem_with([a, List.filled(40, 0.0)]) == :constant(1)
  expect problem_with([List.filled_by(40, i => 0.1 * F64(i + 1) - 0.1 * F64(i)), a]) == :constant(0)
}

test "a series that moves very little for its size is accepted" {
  expect problem_with([a, b.map(value => 1e9 + value)]) is none
}

test "a copy is refused, even in other units or rounded" {
  lags = each(1, 2, 4)
  for twin in [a, a.map(value => 32.0 - 1.8 * value), a.map(value => (value * 3.3).round_to(2))] {
    expect problem_with([a, b, twin], lags: lags) == :duplicate(2, [0])
  }
}

// A rate with a typical surprise of about 0.8. Many of its values end in a 5.
const rate = noise(4, 160).map(surprise => (4.0 + 0.8 * surprise).round_to(2))

test "a rate beside itself rounded is refused, though under 99.9% of it is explained" {
  (places, other) = (each(0, 1), noise(5, 160))
  twin = rate.map(value => value.round_to(places))
  expect Reference([rate, other, twin], 2).explained_share(2) < 0.999
  expect problem_with([rate, other, twin], lags: 2) == :rounded(2, 0)
  expect problem_with([twin, other, rate], lags: 2) == :rounded(0, 2)
}

test "a rounded copy is refused whichever way its halves went, in any units" {
  (places, sign, half) = (each(1..=9), each(1, -1), each(4, 5))
  hundredths = rate.map(value => (value * 100.0).round().to_int() else panic("it's small"))
  source = hundredths.filter_map(it => "{sign * it}e-{places + 1}".to_float())
  twin = hundredths.filter_map(it => "{sign * ((it + half) / 10)}e-{places}".to_float())
  expect problem_with([source, twin]) == :rounded(1, 0)
}

test "a coarse series that only keeps close to another is accepted" {
  own = noise(5, 160)
  neighbor = List.filled_by(160, row => (rate[row] + 0.2 * own[row]).round())
  expect problem_with([rate, neighbor]) is none
}

test "a copy that's shifted before it's rounded is a repeat, and isn't called a plain rounding" {
  expect problem_with([rate, rate.map(value => (value + 0.06).round())])
    == :repeated(Repeat { series: 1, source: 0, delay: 0 })
}

test "a rounded copy is refused in other units, in quarter points, and however it's delayed" {
  twin = each(
    rate.map(value => 100.0 * value.round()),
    rate.map(value => (value * 4.0).round() / 4.0),
    ([4.0] + rate[..159]).map(value => (value / 3.0).round_to(4)),
    rate[156..] + rate[..156],
  )

  expect problem_with([rate, twin], lags: 2) is not none
}

test "a price index beside itself with another base year is refused" {
  var level = 100.0
  prices = noise(1, 160).map(surprise => {
    level += 0.25 + 0.25 * surprise
    level
  })

  history = [1.0, 1.37].map(base => prices.map(price => (price / base).round_to(1)))
  expect problem_with(history, lags: 2) is not none
}

type Delay = Int where 0 <= it <= 12

// Writes a series down in other units, from another zero, and in whole steps. `coarseness` is the
// size of a step in the series' own units, in which its surprises are about 1.7.
fn recorded(values: [F64], coarseness: F64, seed: Int) -> List<F64> {
  var rng = random.new(seed)
  step = [1.0, 2.5, 4.0, 5.0][rng.below(4)] * 10.0.powi(rng.below(12) - 6)
  (sign, zero) = (if rng.below(2) == 0 { 1.0 } else { -1.0 }, 100.0 * rng.normal())
  values.map(value => (sign * value / coarseness + zero).round() * step)
}

test "any series that's recorded twice is refused, and both are named" (
  seed: u16,
  delay: Delay,
  lags: Lags,
  is_first: Bool,
) {
  (fine, coarse) = each((0.0001, 0.001), (0.01, 1.7), (0.4, 0.5))
  (economy, blur) = (random_economy(Int(seed), 2, 172), noise(Int(seed) + 1, 172))
  truth = List.filled_by(172, row => economy[0][row] + 0.01 * blur[row])
  source = recorded(truth[12..], fine, Int(seed) + 2)
  twin = recorded(truth[12 - delay..172 - delay], coarse, Int(seed) + 3)
  other = economy[1][12..].list()
  history = if is_first { [twin, other, source] } else { [source, other, twin] }
  suspects = problem_with(history, lags: lags)?.suspects() else []
  expect suspects.sorted() == [0, 2]
}

test "different series are accepted, however they're recorded" (seed: u16, count: SeriesCount) {
  (economy, coarseness) = (random_economy(Int(seed), count, 160), each(0.1, 0.5, 1.0))
  history = List.filled_by(count, it => recorded(economy[it], coarseness, Int(seed) + it + 1))
  expect problem_with(history) is none
}

test "a total is refused, and its parts are named" {
  total = List.filled_by(40, row => a[row] + c[row])
  expect problem_with([a, b, c, total]) == :duplicate(3, [0, 2])
}

test "a small part of a total is named too" {
  total = List.filled_by(40, row => a[row] + 0.1 * c[row])
  expect problem_with([a, b, c, total]) == :duplicate(3, [0, 2])
}

test "series that are close but not the same are accepted" {
  expect problem_with([a, List.filled_by(40, row => a[row] + 0.1 * b[row])]) is none
}

// Puts a blurred total of the other series at `place`, with just enough blur that the reference
// finds the best explained series to be `share` explained.
fn with_near_total(others: Paths, place: Int, lags: Lags, share: F64) -> Paths {
  blur = noise(7, others[0].size)
  var too_little = 0.0, too_much = 10.0, history = Paths()
  for _ in 0..32 {
    size = (too_little + too_much) / 2.0
    total = List.filled_by(blur.size, row => others.sum(values => values[row]) + size * blur[row])
    history = others[..place] + [total] + others[place..]
    reference = Reference(history, lags)
    shares = List.filled_by(history.size, series => reference.explained_share(series))
    if shares.any(it => it > share) { too_little = size } else { too_much = size }
  }

  history
}

test "the line for a duplicate is at 99.9%, from both sides and wherever the series is" {
  (count, lags) = each((2, 1), (3, 4), (8, 2))
  (others, place) = (random_economy(1, count - 1, 120), each(0, count - 1))
  expect problem_with(with_near_total(others, place, lags, 0.998999), lags: lags) is none
  expect problem_with(with_near_total(others, place, lags, 0.999001), lags: lags)
    is some(:duplicate(_, _))
}

test "any sound economy is accepted" (seed: u16, count: SeriesCount, lags: Lags) {
  expect problem_with(random_economy(Int(seed), count, 240), lags: lags) is none
}

test "a trend or a delayed copy has no surprises" {
  expect problem_with([a, List.filled_by(40, row => 1990.0 + 0.25 * F64(row))]) == :predictable(1)
  expect problem_with([[0.0] + a[..39], a], lags: 2) == :predictable(0)
}

test "a steep trend with small surprises is accepted" {
  expect problem_with([a, List.filled_by(40, row => 1e4 * F64(row) + b[row])]) is none
}

test "a copy that differs only in its last row is refused" {
  expect problem_with([a, a[..39] + [9.0]]) == :entangled(1)
  expect problem_with([a, b, b[..39] + [9.0]], lags: each(1, 2, 4)) == :entangled(2)
}

test "a fit that blows up is refused, and one that only drifts is called unstable" {
  expect problem_with([b, compounding(1.4)]) == :explosive
  expect problem_with([b, compounding(1.08)]) is none
  expect not is_stable(Model([b, compounding(1.08)], 1))
  expect is_stable(Model([b, compounding(0.8)], 1))
}

test "a fit explodes once a surprise in any series grows a million times over in 48 periods" {
  // Those are 880,000 and 1,130,000 times.
  (under, over) = (compounding(1.33), compounding(1.337))
  expect problem_with(each([b, under], [under, b])) is none
  expect problem_with(each([b, over], [over, b])) == :explosive
}

test "a shock that builds for years and then dies away is stable, but a slow drift isn't" {
  cause = compounding(0.97, rows: 2000)
  var effect = noise(1, 2000)
  for row in 1..2000 { effect[row] += 0.97 * effect[row - 1] + cause[row - 1] }
  expect is_stable(Model([cause, effect], 1))
  expect not is_stable(Model([compounding(1.003, rows: 2000), noise(1, 2000)], 1))
}

test "data is thin below exactly three rows for each weight" {
  (count, lags, rows) = each((2, 4, 27), (3, 2, 21), (8, 12, 291))
  expect is_thin(Model(random_economy(1, count, rows - 1), lags))
  expect not is_thin(Model(random_economy(1, count, rows), lags))
}

test "a gap costs the rows that look back into it, so more are needed" {
  // Three series with two lags need 17 rows to fit.
  (at, needed) = each((0, 19), (1, 20), (2, 21), (9, 21), (18, 21), (19, 19))
  gap = Gap { at, size: 3 }
  enough = small_economy.map(values => values[..needed].list())
  expect gap.fitted_positions(needed, 2).size == 17
    and screen(Kept { series: enough, gap }, 2) is :ready(_)
  if at < needed {
    fewer = enough.map(values => values[..needed - 1].list())
    expect screen(Kept { series: fewer, gap }, 2) is :refused(:too_short)
    expect most_lags(3, needed - 1, gap) == 1
  }
}

test "a gap makes data thin that wouldn't be without one" {
  gap = Gap { at: 10, size: 1 }
  expect is_thin(Model(random_economy(1, 2, 30), 4, gap: gap))
  expect not is_thin(Model(random_economy(1, 2, 31), 4, gap: gap))
}
