// The responses' standard errors, by the delta method. They count the doubt in the fitted weights
// and in the surprises' covariance, taken as independent.
import ./calendar { Frequency, Span }
import ./model { Model, Paths }
import ./ranking { Ranking }
import ./regression { dot, unit }
import ./shocks { impact }

type Matrix = List<List<F64>>

// A model, with the costly part of its standard errors worked out. No ranking plays a part in that,
// so moving a card doesn't do it again. The figures go by series, and then by period or by span.
pub type Sampling {
  pub readonly model: Model,
  pub readonly frequency: Frequency,
  by_period: List<List<Figure>>,
  by_span: List<List<Figure>>,
}

// One series' response, averaged over some periods. `echoes` has its value after a surprise of 1 in
// each series alone, and `doubt` is the covariance that the weights' errors give to those values.
// That's symmetric, so each of its rows stops at the diagonal.
type Figure { echoes: List<F64>, doubt: Matrix }

// The standard errors of one series' response, in each period and for the average over each span.
pub data Errors { by_period: List<F64>, by_span: List<F64> }

pub fn Sampling.new(model: Model, frequency: Frequency) -> Sampling {
  claim identical(result.model, model) and result.frequency == frequency

  (count, horizon) = (model.size(), frequency.horizon)
  echoes = List.filled_by(count, source => model.echo(unit(source, count), horizon))
  slips = echoes.map(echo => slips_along(model, echo, horizon))

  // How the slips in each period of one echo go with those in each period of another.
  overlaps = List.filled_by(count, a => slips[..a + 1].map(other => products(slips[a], other)))

  by_period = List.filled_by(count, series => List.filled_by(horizon + 1, period => {
    Figure(model, echoes.map(echo => echo[series]), overlaps, period, period)
  }))

  by_span = List.filled_by(count, series => Span.all.map(span => {
    (first, last) = span.periods(frequency)
    Figure(model, echoes.map(echo => echo[series]), overlaps, first, last)
  }))

  Sampling { model, frequency, by_period, by_span }
}

// An error in the weights makes an equation slip in each period of an echo, from period 1 on. This
// is how far, under each of the weights' independent shifts.
fn slips_along(model: Model, echo: Paths, horizon: Size) -> Matrix {
  List.filled_by(horizon, latest => {
    var past = List<F64>()
    for back in 0..min(model.lags, latest + 1) {
      for path in echo { past.push(path[latest - back]) }
    }

    model.weight_shifts.map(shift => dot(past, shift))
  })
}

// `paths` has the series' echo of a surprise in each series.
fn Figure.new(
  model: Model,
  paths: Paths,
  overlaps: [List<Matrix>],
  first: Int,
  last: Int,
) -> Figure {
  // A slip echoes as a surprise would, and the equations' slips go together as their surprises do.
  effects =
    List.filled_by(last, before => paths.map(path => average(path, before + 1, first, last)))
  joint = products(products(effects, model.covariance), effects)
  doubt = overlaps.map(row => row.map(overlap => {
    var total = 0.0
    for period, cells in joint { total += dot(cells, overlap[period]) }
    total
  }))

  Figure { echoes: paths.map(path => average(path, 0, first, last)), doubt }
}

// The average, from the first period to the last, of a path that doesn't begin until `start`.
fn average(path: [F64], start: Int, first: Int, last: Int) -> F64 {
  path[max(first - start, 0)..last + 1 - start].sum() / F64(last + 1 - first)
}

// The dot product of each row of `a` with each row of `b`.
fn products(a: Matrix, b: Matrix) -> Matrix { a.map(left => b.map(right => dot(left, right))) }

// The standard errors of each series' response to a shock.
pub fn Sampling.errors(self, ranking: Ranking, shock: Int) -> List<Errors> {
  require ranking.order.size == @model.size(), 0 <= shock < @model.size()
  claim result.size == @model.size()

  // A response that the order holds at zero has no error at all.
  claim every series, errors in result {
    if ranking.is_slower(series, shock) {
      errors.by_period[0] == 0.0 and errors.by_span[Int(Span.at_once)] == 0.0
    }
  }

  own = impact(@model, ranking, shock)
  faster = ranking.order[ranking.place_of(shock) + 1..].map(other => impact(@model, ranking, other))
  rows = F64(@model.equations[shock].residuals.size)
  List.filled_by(@model.size(), series => {
    var errors = Errors {
      by_period: @by_period[series].map(figure => figure.error(own, faster, rows)),
      by_span: @by_span[series].map(figure => figure.error(own, faster, rows)),
    }

    // That zero is assumed and not measured, so it doesn't depend on how the sums above round.
    if ranking.is_slower(series, shock) {
      errors.by_period[0] = 0.0
      errors.by_span[Int(Span.at_once)] = 0.0
    }

    errors
  })
}

// `own` is the shock's impact, and `faster` has the impact of each shock that's ranked after it.
fn Figure.error(self, own: [F64], faster: Matrix, rows: F64) -> F64 {
  var from_weights = 0.0
  for i, row in @doubt {
    from_weights += own[i] * (2.0 * dot(row, own) - row[i] * own[i])
  }

  // Where an echo dies out exactly, those terms cancel, and may round to just below zero.
  if from_weights < 0.0 { from_weights = 0.0 }

  // An error in the covariance rescales the shock, with a variance of 1/2n, and mixes each faster
  // shock into it, with a variance of 1/n. Those are all independent.
  from_covariance =
    square(dot(@echoes, own)) / 2.0 + faster.sum(other => square(dot(@echoes, other)))
  (from_weights + from_covariance / rows).sqrt()
}

fn square(value: F64) -> F64 { value * value }
