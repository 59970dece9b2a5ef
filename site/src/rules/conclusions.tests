import ./helpers { small_economy }

fn found(order: [Int], shock: Int) -> Findings {
  ranking = Ranking.by(List.filled_by(3, series => order.find(series) else panic("it's ranked")))
  findings(Model(small_economy, 2), ranking, shock, :quarter)
}

fn named(conclusions: [Conclusion]) -> List<Text> {
  conclusions.map(it => "{it.series} {it.span.name} {it.reading.direction.name}")
}

test "a span averages its own periods" {
  path = List.filled_by(49, period => F64(period))
  expect Span.all.map(span => span.average(path, :quarter)) == [0.0, 2.5, 6.5]
  expect Span.all.map(span => span.average(path, :month)) == [0.0, 6.5, 18.5]
  expect Span.all.map(span => span.average(path, :year)) == [0.0, 1.0, 2.0]
}

test "the verdicts match the reference" {
  prices = found([0, 1, 2], 1)
  expect named(prices.with_verdict(:reverses)) == ["2 at_once falls"]
  expect named(prices.with_verdict(:fragile)) == ["0 at_once flat", "0 second_year falls"]
  expect prices.with_verdict(:holds).size == 6

  rate = prices.about(2)[0]
  expect rate.reading.value.to_fixed(4) == "-0.1364"
  expect rate.swapped[0].value.to_fixed(4) == "0.2525"
}

test "a reversal is put down to the swap that causes it" {
  output = found([1, 0, 2], 0)
  expect named(output.reversed_at(0)) == []
  expect named(output.reversed_at(1)) == ["1 first_year falls"]
}

test "a response that's small beside the series' surprises is flat" {
  late_output = found([1, 0, 2], 1).about(0)[2].reading
  expect late_output.value.to_fixed(4) == "-0.0147" and late_output.direction == :flat
}

test "there's a conclusion for each series and span, from slow to fast" {
  expect found([2, 0, 1], 0).conclusions.map(it => it.series) == [2, 2, 2, 0, 0, 0, 1, 1, 1]
}
