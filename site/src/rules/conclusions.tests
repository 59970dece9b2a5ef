import ./helpers { SeriesCount, are_close, random_economy, random_ranking, small_economy }
import ./model { Lags }
import ./reference { Reference, averages }

fn found(order: [Int], shock: Int) -> Findings {
  ranking = Ranking.by(List.filled_by(3, series => order.find(series) else panic("it's ranked")))
  findings(Model(small_economy, 2), ranking, shock, :quarter)
}

fn named(conclusions: [Conclusion]) -> List<Text> {
  conclusions.map(it => "{it.series} {it.span.name} {it.reading.direction.name}")
}

test "a span averages its own periods" {
  path = List.filled_by(49, period => F64(period))
  expect Span.all.map(span => span.average(path, :quarter)) == [0.0, 2.5, 6.5]
  expect Span.all.map(span => span.average(path, :month)) == [0.0, 6.5, 18.5]
  expect Span.all.map(span => span.average(path, :year)) == [0.0, 1.0, 2.0]
}

test "the verdicts match the small economy's exact figures" {
  prices = found([0, 1, 2], 1)
  expect named(prices.with_verdict(:reverses)) == ["2 at_once falls"]
  expect named(prices.with_verdict(:fragile)) == ["0 at_once flat", "0 second_year falls"]
  expect prices.with_verdict(:holds).size == 6

  rate = prices.about(2)[0]
  expect rate.reading.value.to_fixed(4) == "-0.1364"
  expect rate.swapped[0].value.to_fixed(4) == "0.2525"
}

test "a reversal is put down to the swap that causes it" {
  output = found([1, 0, 2], 0)
  expect named(output.reversed_at(0)) == []
  expect named(output.reversed_at(1)) == ["1 first_year falls"]
}

test "a response that's small beside the series' surprises is flat" {
  late_output = found([1, 0, 2], 1).about(0)[2].reading
  expect late_output.value.to_fixed(4) == "-0.0147" and late_output.direction == :flat
}

test "there's a conclusion for each series and span, from slow to fast" {
  expect found([2, 0, 1], 0).conclusions.map(it => it.series) == [2, 2, 2, 0, 0, 0, 1, 1, 1]
}

test "any economy's conclusions match the reference, in its order and under each swap" (
  seed: u16,
  count: SeriesCount,
  lags: Lags,
) {
  (frequency, per_year) = each((Frequency.month, 12), (Frequency.quarter, 4), (Frequency.year, 1))
  history = random_economy(Int(seed), count, 160)
  (ranking, shock) = (random_ranking(Int(seed), count), Int(seed) % count)
  actual = findings(Model(history, lags), ranking, shock, frequency)

  var orders = List.filled(count, ranking.order)
  for seam in 0..count - 1 { orders[seam + 1].swap(seam, seam + 1) }
  reference = Reference(history, lags)
  curves = orders.map(order => reference.responses(order, shock, 2 * per_year))

  for series in 0..count {
    expect actual.about(series).map(it => it.span) == [:at_once, :first_year, :second_year]
    for span, conclusion in actual.about(series) {
      values = curves.map(paths => averages(paths[series], per_year)[span])
      readings = [conclusion.reading] + conclusion.swapped
      expect are_close(readings.map(it => it.value), values)
      expect readings.map(it => Text(it.direction.name))
        == values.map(value => reference.direction(series, value))
    }
  }
}

test "a response is flat up to 2% of its own series' typical surprise, and no further" {
  model = Model(small_economy, 2)
  series = each(0..3)
  directions = [-0.020001, -0.019999, 0.019999, 0.020001].map(share => {
    var curves: Paths = [[0.0], [0.0], [0.0]]
    curves[series][0] = share * model.covariance[series][series].sqrt()
    reading(model, curves, series, :at_once, :quarter).direction
  })

  expect directions == [:falls, :flat, :flat, :rises]
}
