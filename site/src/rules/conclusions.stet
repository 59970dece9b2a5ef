// A conclusion says which way one series moves after one shock, over a span of time. Each is tried
// again under every swap of two neighbors. Seam n is the swap of places n and n + 1.
import ./calendar { Frequency, Span }
import ./model { Model, Paths }
import ./ranking { Ranking }
import ./shocks { responses }

// A response counts as flat while it's within this share of the series' typical surprise. Without
// such a margin, a curve that has died away would seem to reverse.
pub const flat_share = 0.02

pub type Direction = rises | falls | flat

// A conclusion is `fragile` if a swap takes it to or from flat, but none reverses it.
pub type Verdict = holds | fragile | reverses

pub data Reading { value: F64, direction: Direction }

pub data Conclusion {
  series: Int,
  span: Span,
  reading: Reading,
  // The reading under the swap at each seam.
  swapped: List<Reading>,
}

// Everything that follows from one shock.
pub data Findings {
  shock: Int,
  curves: Paths,
  // The curves under the swap at each seam.
  swapped: List<Paths>,
  conclusions: List<Conclusion>,
}

pub fn direction_of(value: F64, margin: F64) -> Direction {
  claim (result == :rises) == (value > 0.0 and value > margin)
  claim (result == :falls) == (value < 0.0 and value < -margin)

  if not (value.abs() > max(margin, 0.0)) { return :flat }
  if value > 0.0 { :rises } else { :falls }
}

table are_opposite(a: Direction, b: Direction) -> Bool {
  :rises | :falls => true
  :falls | :rises => true
  _      | _      => false
}

pub fn Conclusion.is_reversed_at(self, seam: Int) -> Bool {
  require 0 <= seam < @swapped.size
  spec found = @reading.direction
  spec other = @swapped[seam].direction
  claim result == (found != :flat and other != :flat and other != found)

  are_opposite(@reading.direction, @swapped[seam].direction)
}

pub fn Conclusion.verdict(self) -> Verdict {
  spec found = @reading.direction
  claim (result == :reverses) == any other in @swapped {
    found != :flat and other.direction != :flat and other.direction != found
  }

  // Nobody is told that a conclusion holds when one swap would have told them something else.
  claim (result == :holds) == every other in @swapped { other.direction == found }

  if @swapped.any(other => are_opposite(@reading.direction, other.direction)) { return :reverses }
  if @swapped.any(other => other.direction != @reading.direction) { :fragile } else { :holds }
}

pub fn reading(
  model: Model,
  curves: Paths,
  series: Int,
  span: Span,
  frequency: Frequency,
) -> Reading {
  value = span.average(curves[series], frequency)
  Reading { value, direction: direction_of(value, flat_share * model.typical_surprise(series)) }
}

pub fn findings(model: Model, ranking: Ranking, shock: Int, frequency: Frequency) -> Findings {
  require ranking.order.size == model.size(), 0 <= shock < model.size()
  claim result.shock == shock
  claim identical(result.curves, responses(model, ranking, shock, frequency.horizon))

  // Every swap of neighbors is tried, on the same model and the same shock.
  claim result.swapped.size == model.size() - 1
  claim every seam, curves in result.swapped {
    identical(curves, responses(model, ranking.swapped(seam), shock, frequency.horizon))
  }

  // There's a conclusion for every series and span.
  claim result.conclusions.map(found => (found.series, found.span)) == questions(ranking)

  // Each conclusion is read from those curves.
  claim every found in result.conclusions {
    identical(found.reading, reading(model, result.curves, found.series, found.span, frequency))
      and found.swapped.size == result.swapped.size
      and every seam, curves in result.swapped {
        identical(found.swapped[seam], reading(model, curves, found.series, found.span, frequency))
      }
  }

  curves = responses(model, ranking, shock, frequency.horizon)
  swapped = List.filled_by(model.size() - 1, seam => {
    responses(model, ranking.swapped(seam), shock, frequency.horizon)
  })

  conclusions = questions(ranking).map(((series, span)) => Conclusion {
    series,
    span,
    reading: reading(model, curves, series, span, frequency),
    swapped: swapped.map(other => reading(model, other, series, span, frequency)),
  })

  Findings { shock, curves, swapped, conclusions }
}

// Every series, from slow to fast, with every span.
fn questions(ranking: Ranking) -> List<(Int, Span)> {
  claim every series in ranking.order {
    every span: Span { result.has((series, span)) }
  }

  var asked = List<(Int, Span)>()
  for series in ranking.order {
    asked += [(series, :at_once), (series, :first_year), (series, :second_year)]
  }

  asked
}

pub fn Findings.about(self, series: Int) -> List<Conclusion> {
  @conclusions.filter(conclusion => conclusion.series == series)
}

pub fn Findings.with_verdict(self, verdict: Verdict) -> List<Conclusion> {
  @conclusions.filter(conclusion => conclusion.verdict() == verdict)
}

pub fn Findings.reversed_at(self, seam: Int) -> List<Conclusion> {
  @conclusions.filter(conclusion => conclusion.is_reversed_at(seam))
}

// A conclusion, and a seam whose swap reverses it.
pub data Reversal { conclusion: Conclusion, seam: Int }

// The reversal whose weaker side is the furthest from flat.
pub fn Findings.starkest_reversal(self, model: Model) -> Reversal? {
  var reversals = List<Reversal>()
  for seam in 0..@swapped.size {
    for conclusion in @reversed_at(seam) { reversals.push(Reversal { conclusion, seam }) }
  }

  reversals.max_by(it => {
    weaker = min(it.conclusion.reading.value.abs(), it.conclusion.swapped[it.seam].value.abs())
    (weaker / model.typical_surprise(it.conclusion.series)).ordered_bits()
  })
}
