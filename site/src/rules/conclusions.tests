import ../testing/numbers { SeriesCount, are_close, random_economy, random_ranking, small_economy }
import ./model { Lags }
import ./reference { Reference, averages }

fn found(order: [Int], shock: Int) -> Findings {
  ranking = Ranking.by(List.filled_by(3, series => order.find(series) else panic("it's ranked")))
  findings(Sampling(Model(small_economy, 2), :quarter), ranking, shock)
}

fn named(conclusions: [Conclusion]) -> List<Text> {
  conclusions.map(it => "{it.series} {it.span.name} {it.reading.direction.name}")
}

test "a span averages its own periods" {
  path = List.filled_by(49, period => F64(period))
  expect Span.all.map(span => span.average(path, :quarter)) == [0.0, 2.5, 6.5]
  expect Span.all.map(span => span.average(path, :month)) == [0.0, 6.5, 18.5]
  expect Span.all.map(span => span.average(path, :year)) == [0.0, 1.0, 2.0]
}

test "the verdicts match the small economy's exact figures" {
  prices = found([0, 1, 2], 1)
  expect named(prices.with_verdict(:reverses)) == ["2 at_once falls"]
  expect named(prices.with_verdict(:fragile)) == ["0 at_once flat", "0 second_year falls"]
  expect prices.with_verdict(:holds).size == 6

  rate = prices.about(2)[0]
  expect rate.reading.value.to_fixed(4) == "-0.1364"
  expect rate.swapped[0].value.to_fixed(4) == "0.2525"
}

test "a reversal is put down to the swap that causes it" {
  output = found([1, 0, 2], 0)
  expect named(output.reversed_at(0)) == []
  expect named(output.reversed_at(1)) == ["1 first_year falls"]
}

test "a response that's small beside the series' surprises is flat" {
  late_output = found([1, 0, 2], 1).about(0)[2].reading
  expect late_output.value.to_fixed(4) == "-0.0147" and late_output.direction == :flat
}

test "there's a conclusion for each series and span, from slow to fast" {
  expect found([2, 0, 1], 0).conclusions.map(it => it.series) == [2, 2, 2, 0, 0, 0, 1, 1, 1]
}

test "any economy's conclusions match the reference, in its order and under each swap" (
  seed: u16,
  count: SeriesCount,
  lags: Lags,
) {
  (frequency, per_year) = each((Frequency.month, 12), (Frequency.quarter, 4), (Frequency.year, 1))
  history = random_economy(Int(seed), count, 160)
  (ranking, shock) = (random_ranking(Int(seed), count), Int(seed) % count)
  actual = findings(Sampling(Model(history, lags), frequency), ranking, shock)

  var orders = List.filled(count, ranking.order)
  for seam in 0..count - 1 { orders[seam + 1].swap(seam, seam + 1) }
  reference = Reference(history, lags)
  curves = orders.map(order => reference.responses(order, shock, 2 * per_year))

  for series in 0..count {
    expect actual.about(series).map(it => it.span) == [:at_once, :first_year, :second_year]
    for span, conclusion in actual.about(series) {
      values = curves.map(paths => averages(paths[series], per_year)[span])
      readings = [conclusion.reading] + conclusion.swapped
      expect are_close(readings.map(it => it.value), values)
      expect readings.map(it => Text(it.direction.name))
        == values.map(value => reference.direction(series, value))
    }
  }
}

test "a response is flat up to 2% of its own series' typical surprise, and no further" {
  model = Model(small_economy, 2)
  series = each(0..3)
  directions = [-0.020001, -0.019999, 0.019999, 0.020001].map(share => {
    direction(model, series, share * model.covariance[series][series].sqrt())
  })

  expect directions == [:falls, :flat, :flat, :rises]
}

test "each side of a conclusion has the reference's error for its own order" (seed: u16) {
  (history, ranking) = (random_economy(Int(seed), 4, 80), random_ranking(Int(seed), 4))
  shock = Int(seed) % 4
  actual = findings(Sampling(Model(history, 2), :quarter), ranking, shock)

  var orders = List.filled(4, ranking.order)
  for seam in 0..3 { orders[seam + 1].swap(seam, seam + 1) }
  errors = orders.map(order => Reference(history, 2).errors(order, shock, 8, 4).spans)
  for series in 0..4 {
    for span, conclusion in actual.about(series) {
      expect are_close(
        ([conclusion.reading] + conclusion.swapped).map(it => it.error),
        errors.map(spans => spans[series][span]),
        tolerance: 1e-6,
      )
    }
  }
}

// A reading of a series whose flat responses go up to 0.5.
fn measured(value: F64, error: F64) -> Reading {
  Reading { value, direction: direction_of(value, 0.5), error, is_assumed: false }
}

test "a rise or a fall is clear only beyond its margin, and flat is flat whatever its margin" {
  (level, margin) =
    each((Level.sixty_eight, 0.9945), (Level.ninety, 1.6449), (Level.ninety_five, 1.96))
  values = [-margin - 1e-9, -margin, 0.4, margin, margin + 1e-9]
  expect values.map(value => measured(value, 1.0).standing(level))
    == [:clear, :noise, :flat, :noise, :clear]
  expect measured(0.4, 0.001).standing(level) == :flat
}

test "a reversal is clear only if both of its sides are, under one and the same swap" {
  (rise, fall) = (measured(2.0, 1.0), measured(-2.0, 1.0))
  (faint_rise, faint_fall) = (measured(2.0, 2.0), measured(-2.0, 2.0))
  (reading, first, second, is_clear) = each(
    (rise, faint_fall, fall, true),
    (fall, rise, fall, true),
    (rise, faint_fall, rise, false),
    (faint_rise, fall, fall, false),
    (rise, measured(-0.4, 0.001), rise, false),
  )

  conclusion = Conclusion { series: 0, span: :at_once, reading, swapped: [first, second] }
  expect conclusion.reverses_clearly(:ninety) == is_clear
}

test "about one in ten effects that are truly zero is called clear at 90%" {
  var effects = List<Standing>()
  for seed in 0..500 {
    history = List.filled_by(2, series => numbers.noise(2 * seed + series, 160))
    about = findings(Sampling(Model(history, 2), :quarter), Ranking.as_given(2), 0).about(1)
    effects += about[..2].map(it => it.reading.standing(:ninety))
  }

  expect 70 <= effects.count(it => it == :clear) <= 130
}

test "the starkest reversal has to be clear at its own seam, if any is" {
  // The first swap goes further, but only the second is clear at 90%.
  swapped: List<Reading> = [measured(-5.0, 4.0), measured(-2.0, 1.1)]
  conclusion = Conclusion { series: 0, span: :at_once, reading: measured(9.0, 1.0), swapped }
  only = Findings { ..found([0, 1, 2], 0), conclusions: [conclusion] }
  expect Level.all.map(level => only.starkest_reversal(Model(small_economy, 2), level)?.seam)
    == [some(0), some(1), some(0)]
}
