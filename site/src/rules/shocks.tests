import ../testing/numbers {
  SeriesCount, are_all_close, are_close, random_economy, random_model, random_ranking,
  small_economy,
}
import ./model { Lags }
import ./reference { Reference }
import ./screening { Kept, screen }

fn expect_as_reference(history: Paths, lags: Lags, ranking: Ranking) {
  (model, reference) = (Model(history, lags), Reference(history, lags))
  for shock in ranking.order {
    expected = reference.responses(ranking.order, shock, 48)
    expect are_all_close(responses(model, ranking, shock, 48), expected)
  }
}

test "every shock's responses match the reference, with every number of series" {
  count = each(2..=8)
  expect_as_reference(random_economy(1, count, 200), each(1, 4, 12), random_ranking(1, count))
}

test "the responses of any economy in any order match the reference" (
  seed: u16,
  count: SeriesCount,
  lags: Lags,
) {
  history = random_economy(Int(seed), count, 240)
  expect_as_reference(history, lags, random_ranking(Int(seed), count))
}

test "the responses and the reference both match the small economy's exact figures" {
  expect_as_reference(small_economy, 2, Ranking.by([2, 0, 1]))

  paths = responses(Model(small_economy, 2), Ranking.by([2, 0, 1]), 2, 3)
  expect are_close(paths[0], [0.971776, -0.263985, -0.476959, -0.198843], tolerance: 1e-6)
  expect are_close(paths[1], [0.0, 0.254452, -0.200181, -0.289553], tolerance: 1e-6)
  expect are_close(paths[2], [0.838776, 0.239007, 0.227714, 0.035314], tolerance: 1e-6)
}

test "in any order, the shocks add up to the same surprises" (seed: u16, keys: [u8; 8]) {
  count = each(2, 5, 8)
  model = random_model(Int(seed), count)
  ranking = Ranking.by(keys[..count].map(key => Int(key)))
  impacts = List.filled_by(count, shock => impact(model, ranking, shock))
  for a, expected in model.covariance {
    expect are_close(
      List.filled_by(count, b => impacts.sum(moves => moves[a] * moves[b])),
      expected,
    )
  }
}

test "only the slower series are held at zero, and a shock raises its own" (keys: [u8; 5]) {
  ranking = Ranking.by(keys.map(key => Int(key)))
  for place, shock in ranking.order {
    moves = impact(random_model(1, 5), ranking, shock)
    expect ranking.order.filter(series => moves[series] == 0.0) == ranking.order[..place]
    expect moves[shock] > 0.0
  }
}

test "a swap changes the shocks of the two that are swapped, and no others" (keys: [u8; 5]) {
  (model, ranking) = (random_model(2, 5), Ranking.by(keys.map(key => Int(key))))
  for seam in 0..4 {
    changed = ranking.order.filter(shock => {
      not are_close(impact(model, ranking, shock), impact(model, ranking.swapped(seam), shock))
    })

    expect changed == ranking.order[seam..seam + 2]
  }
}

test "whatever data is accepted has finite curves" (cells: [[i8; 18]; 3], keys: [u8; 3]) {
  history = cells.map(values => values.map(value => F64(value).powi(5)))
  :ready(model) = screen(Kept { series: history }, 1) else return
  for shock in 0..3 {
    paths = responses(model, Ranking.by(keys.map(key => Int(key))), shock, 48)
    expect paths.all(path => path.all(value => value.is_finite()))
  }
}
