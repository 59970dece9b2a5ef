import ../testing/numbers { are_close, random_economy, random_model }

// Lists every order the slow way.
fn all_rankings(count: Size) -> List<Ranking> {
  var orders: List<List<Int>> = [[]]
  for series in 0..count {
    orders = orders.flat_map(order => {
      List.filled_by(order.size + 1, at => order[..at] + [series] + order[at..])
    })
  }

  orders.map(places => Ranking.by(places))
}

fn ends(values: [F64]) -> List<F64> { [values.min(), values.max()].filter_map(end => end) }

fn expect_as_every_order(model: Model, shock: Int, frequency: Frequency, order_count: Int) {
  sampling = Sampling(model, frequency)
  survey = Survey(sampling, shock)
  tried = all_rankings(model.size()).map(ranking => conclusions.findings(sampling, ranking, shock))
  expect survey.order_count() == order_count and tried.size == order_count

  for series in 0..model.size() {
    columns = List.filled_by(
      frequency.horizon + 1,
      period => tried.map(found => found.curves[series][period]),
    )
    expect are_close(survey.range(series).lowest, columns.filter_map(values => values.min()))
    expect are_close(survey.range(series).highest, columns.filter_map(values => values.max()))

    // A chart that has room for the extremes has room for any order's margins, at any level.
    edges = tried.flat_map(found => Level.all.flat_map(level => {
      range = Range.around(found.curves[series], found.errors[series], level)
      range.lowest + range.highest
    }))

    expect are_close(ends(survey.extremes(series)), ends(edges))
    for i, conclusion in tried[0].about(series) {
      direction = conclusion.reading.direction
      expect survey.agreeing(model, conclusion)
        == tried.count(found => found.about(series)[i].reading.direction == direction)
    }
  }
}

test "the survey matches trying all 24 orders one by one" (seed: u16, pick: u8) {
  expect_as_every_order(random_model(Int(seed), 4), Int(pick) % 4, :year, 24)
}

test "the survey matches every order of six series, by month, quarter and year" {
  (shock, frequency) = each((0, Frequency.month), (3, Frequency.quarter), (5, Frequency.year))
  expect_as_every_order(Model(random_economy(1, 6, 80), 3), shock, frequency, 720)
}

test "no order of eight series has a curve outside the band" (keys: [u8; 8], pick: u8) {
  (model, shock) = (Model(random_economy(1, 8, 80), 1), Int(pick) % 8)
  survey = Survey(Sampling(model, :year), shock)
  for series, path in responses(model, Ranking.by(keys.map(key => Int(key))), shock, 8) {
    range = survey.range(series)
    for period, value in path {
      expect range.lowest[period] - 1e-9 <= value <= range.highest[period] + 1e-9
    }
  }
}

test "eight series have 40,320 orders" {
  expect Survey(Sampling(random_model(1, 8), :quarter), 3).order_count() == 40_320
}
