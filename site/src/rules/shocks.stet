// Separates a model's surprises into shocks, in the order of a ranking. The slowest series' shock
// is all of its surprise, and each later one's is what the slower shocks leave unexplained.
import ./model { Model, Paths }
import ./ranking { Ranking }
import ./regression { dot }

// Returns the lower triangular L for which L times its transpose is `matrix`. Each row stops at the
// diagonal, so there's no cell above it that could hold anything but zero.
fn cholesky(matrix: [List<F64>]) -> List<List<F64>> {
  claim result.size == matrix.size and every i, row in result { row.size == i + 1 }

  var factor = List<List<F64>>()
  for i, entries in matrix {
    invariant factor.size == i and every j, row in factor { row.size == j + 1 }

    var row = List<F64>()
    for j, above in factor { row.push((entries[j] - dot(row, above)) / above[j]) }
    row.push((entries[i] - dot(row, row)).sqrt())
    factor.push(row)
  }

  factor
}

// How each series moves in the very period of a shock, of one standard deviation, to `shock`.
pub fn impact(model: Model, ranking: Ranking, shock: Int) -> List<F64> {
  require ranking.order.size == model.size(), 0 <= shock < model.size()

  order = ranking.order
  factor = cholesky(order.map(a => order.map(b => model.covariance[a][b])))
  column = ranking.place_of(shock)
  List.filled_by(order.size, series => factor[ranking.place_of(series)].get(column) else 0.0)
}

// How each series moves in the period of that shock, and in the `periods` after it.
pub fn responses(model: Model, ranking: Ranking, shock: Int, periods: Size) -> Paths {
  require ranking.order.size == model.size(), 0 <= shock < model.size()
  claim result.size == model.size() and every path in result { path.size == periods + 1 }

  // A series' immediate response to a shock from anything ranked after it is exactly zero.
  claim every later, source in ranking.order {
    every series in ranking.order[..later] { source != shock or result[series][0] == 0.0 }
  }

  model.echo(impact(model, ranking, shock), periods)
}
