import ../testing/numbers { SeriesCount, are_close, draws, random_economy, random_ranking }
import ./gap { Gap }
import ./model { Lags }
import ./reference { Reference }
import ./screening { Kept, screen }

// The reference finds its slopes by nudging, which leaves it about seven good digits.
fn expect_as_reference(
  history: Paths,
  lags: Lags,
  frequency: Frequency,
  ranking: Ranking,
  shock: Int,
  gap: Gap = Gap {},
) {
  model = Model(history.map(values => gap.cut_from(values)), lags, gap: gap)
  reference = Reference(history, lags, skipped: List.filled_by(gap.size, i => gap.at + i))
  expected = reference.errors(ranking.order, shock, frequency.horizon, frequency.per_year)
  for series, errors in Sampling(model, frequency).errors(ranking, shock) {
    tolerance = 1e-6 * (expected.periods[series].max() else panic("there are periods"))
    expect are_close(errors.by_period, expected.periods[series], tolerance: tolerance)
    expect are_close(errors.by_span, expected.spans[series], tolerance: tolerance)
  }
}

test "every shock's standard errors match the reference, by month, quarter and year" {
  history = random_economy(1, 4, 120)
  expect_as_reference(history, 3, each(Frequency.all), random_ranking(1, 4), each(0..4))
}

test "they match it with the most series, lags and periods" {
  expect_as_reference(random_economy(2, 8, 300), 12, :month, random_ranking(2, 8), 3)
}

test "the standard errors of any economy in any order match the reference" (
  seed: u16,
  count: SeriesCount,
  lags: Lags,
  extra_rows: u8,
) {
  history = random_economy(Int(seed), count, 2 * (count + 1) * lags + 10 + Int(extra_rows))
  expect_as_reference(history, lags, :year, random_ranking(Int(seed), count), Int(seed) % count)
}

test "the slowest series' own shock has the textbook error of a standard deviation" {
  model = Model([draws(1), draws(7777)], 2)
  errors = Sampling(model, :quarter).errors(Ranking.as_given(2), 0)
  expect are_close(errors[0].by_period[..1], [model.typical_surprise(0) / (2.0 * 118.0).sqrt()])
}

test "a series' errors are in its own units, whatever the others' are" (seed: u16) {
  (history, scales) = (random_economy(Int(seed), 3, 80), [1e12, 1.0, 1e-9])
  scaled =
    List.filled_by(3, series => history[series].map(value => (value + 1000.0) * scales[series]))
  (ranking, shock) = (random_ranking(Int(seed), 3), Int(seed) % 3)
  plain = Sampling(Model(history, 2), :quarter).errors(ranking, shock)
  for series, errors in Sampling(Model(scaled, 2), :quarter).errors(ranking, shock) {
    expect are_close(
      (errors.by_period + errors.by_span).map(error => error / scales[series]),
      plain[series].by_period + plain[series].by_span,
    )
  }
}

test "whatever data is accepted has finite errors" (cells: [[i8; 18]; 3], keys: [u8; 3]) {
  history = cells.map(values => values.map(value => F64(value).powi(5)))
  :ready(model) = screen(Kept { series: history }, 1) else return
  sampling = Sampling(model, :month)
  for shock in 0..3 {
    for errors in sampling.errors(Ranking.by(keys.map(key => Int(key))), shock) {
      expect (errors.by_period + errors.by_span).all(error => error.is_finite())
    }
  }
}

test "a variance that's truly zero doesn't round to a negative one" {
  // The second series owes exactly nothing to the past, and one order's shock leaves no echo.
  history: Paths = ["10111100000100001", "11101101000001101"].map(digits => {
    digits.bytes.map(digit => F64(digit - '0'))
  })

  expect screen(Kept { series: history }, 1) is :ready(_)
  expect_as_reference(history, 1, :quarter, Ranking.by(each([0, 1], [1, 0])), each(0, 1))
}

test "the standard errors across a gap match the reference" {
  (history, ranking) = (random_economy(1, 3, 80), random_ranking(1, 3))
  expect_as_reference(history, 3, :quarter, ranking, each(0..3), gap: Gap {
    at: each(2, 40),
    size: 5,
  })
}
