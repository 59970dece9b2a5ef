import ./helpers { are_close, random_model }

// Lists every order the slow way.
fn all_rankings(count: Size) -> List<Ranking> {
  var orders: List<List<Int>> = [[]]
  for series in 0..count {
    orders = orders.flat_map(order => {
      List.filled_by(order.size + 1, at => order[..at] + [series] + order[at..])
    })
  }

  orders.map(places => Ranking.by(places))
}

test "the survey matches trying all 24 orders one by one" (seed: u16, pick: u8) {
  (model, shock) = (random_model(Int(seed), 4), Int(pick) % 4)
  survey = Survey(model, shock, :year)
  tried = all_rankings(4).map(ranking => conclusions.findings(model, ranking, shock, :year))
  expect survey.order_count() == 24 and tried.size == 24

  for series in 0..4 {
    columns = List.filled_by(9, period => tried.map(found => found.curves[series][period]))
    expect are_close(survey.range(series).lowest, columns.filter_map(values => values.min()))
    expect are_close(survey.range(series).highest, columns.filter_map(values => values.max()))
    for i, conclusion in tried[0].about(series) {
      direction = conclusion.reading.direction
      expect survey.agreeing(model, conclusion)
        == tried.count(found => found.about(series)[i].reading.direction == direction)
    }
  }
}

test "eight series have 40,320 orders" {
  expect Survey(random_model(1, 8), 3, :quarter).order_count() == 40_320
}
