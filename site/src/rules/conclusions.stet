// A conclusion says which way one series moves after one shock, over a span of time. Each is tried
// again under every swap of two neighbors. Seam n is the swap of places n and n + 1.
import ./calendar { Frequency, Span }
import ./level { Level, margins_widen }
import ./model { Model, Paths }
import ./ranking { Ranking }
import ./sampling { Errors, Sampling }
import ./shocks { responses }

// A response counts as flat while it's within this share of the series' typical surprise. Without
// such a threshold, a curve that has died away would seem to reverse.
pub const flat_share = 0.02

pub type Direction = rises | falls | flat

// A conclusion is `fragile` if a swap takes it to or from flat, but none reverses it.
pub type Verdict = holds | fragile | reverses

// How a conclusion stands beside its sampling error.
pub table Standing | label: Str {
  assumed          | "assumed"
  flat             | "flat"
  clear            | "clear"
  noise            | "may be noise"
}

// `error` is the value's standard error. A reading is assumed if its order holds it at zero.
pub data Reading { value: F64, direction: Direction, error: F64, is_assumed: Bool }
  where direction == :flat or value.abs() > 0.0

pub data Conclusion {
  series: Int,
  span: Span,
  reading: Reading,
  // The reading under the swap at each seam.
  swapped: List<Reading>,
}

// Everything that follows from one shock.
pub data Findings {
  shock: Int,
  curves: Paths,
  // The standard errors of each series' curve.
  errors: List<Errors>,
  // The curves under the swap at each seam.
  swapped: List<Paths>,
  conclusions: List<Conclusion>,
}

pub fn direction_of(value: F64, threshold: F64) -> Direction {
  claim (result == :rises) == (value > 0.0 and value > threshold)
  claim (result == :falls) == (value < 0.0 and value < -threshold)

  if not (value.abs() > max(threshold, 0.0)) { return :flat }
  if value > 0.0 { :rises } else { :falls }
}

pub fn direction(model: Model, series: Int, value: F64) -> Direction {
  direction_of(value, flat_share * model.typical_surprise(series))
}

pub fn Reading.margin(self, level: Level) -> F64 { level.margin(@error) }

pub fn Reading.standing(self, level: Level) -> Standing {
  claim (result == :assumed) == @is_assumed
  claim (result == :flat) == (not @is_assumed and @direction == :flat)
  claim (result == :clear) == is_finding(self, level)

  if @is_assumed { return :assumed }
  if @direction == :flat { return :flat }
  if @value.abs() > @margin(level) { :clear } else { :noise }
}

// A rise or a fall that's further from zero than its margin, with the margin as it was asked for.
spec fn is_finding(reading: Reading, level: Level) -> Bool {
  margin = reading.error * match level.percent {
    68 => 0.9945
    90 => 1.6449
    else => 1.9600
  }

  not reading.is_assumed and reading.direction != :flat and reading.value.abs() > margin
}

table are_opposite(a: Direction, b: Direction) -> Bool {
  :rises | :falls => true
  :falls | :rises => true
  _      | _      => false
}

pub fn Conclusion.is_reversed_at(self, seam: Int) -> Bool {
  require 0 <= seam < @swapped.size
  spec found = @reading.direction
  spec other = @swapped[seam].direction
  claim result == (found != :flat and other != :flat and other != found)

  are_opposite(@reading.direction, @swapped[seam].direction)
}

pub fn Conclusion.verdict(self) -> Verdict {
  spec found = @reading.direction
  claim (result == :reverses) == any other in @swapped {
    found != :flat and other.direction != :flat and other.direction != found
  }

  // Nobody is told that a conclusion holds when one swap would have told them something else.
  claim (result == :holds) == every other in @swapped { other.direction == found }

  if @swapped.any(other => are_opposite(@reading.direction, other.direction)) { return :reverses }
  if @swapped.any(other => other.direction != @reading.direction) { :fragile } else { :holds }
}

pub fn Conclusion.is_clearly_reversed_at(self, seam: Int, level: Level) -> Bool {
  require 0 <= seam < @swapped.size
  claim result == is_clear_reversal(@reading, @swapped[seam], level)

  @is_reversed_at(seam)
    and @reading.standing(level) == :clear
    and @swapped[seam].standing(level) == :clear
}

pub fn Conclusion.reverses_clearly(self, level: Level) -> Bool {
  claim result == any other in @swapped { is_clear_reversal(@reading, other, level) }
  claim if result { @verdict() == :reverses }

  for seam in 0..@swapped.size {
    if @is_clearly_reversed_at(seam, level) { return true }
  }

  false
}

// Whether the verdict can be given its full color. A reversal takes both of its sides for that.
pub fn Conclusion.is_verdict_clear(self, level: Level) -> Bool {
  claim if result { is_finding(@reading, level) }
  claim if @verdict() == :reverses { result == @reverses_clearly(level) }
  claim if @verdict() != :reverses { result == is_finding(@reading, level) }

  if @verdict() == :reverses {
    @reverses_clearly(level)
  } else {
    @reading.standing(level) == :clear
  }
}

spec fn is_clear_reversal(found: Reading, other: Reading, level: Level) -> Bool {
  is_finding(found, level) and is_finding(other, level) and found.direction != other.direction
}

// Asking to be surer never makes a conclusion clear, nor a reversal.
pub proof fn raising_the_level_clears_nothing(found: Conclusion, lower: Level, higher: Level) {
  require lower.percent <= higher.percent
  claim if found.reading.standing(higher) == :clear { found.reading.standing(lower) == :clear }
  claim every seam in 0..found.swapped.size {
    if found.is_clearly_reversed_at(seam, higher) { found.is_clearly_reversed_at(seam, lower) }
  }

  claim if found.reverses_clearly(higher) { found.reverses_clearly(lower) }

  stays_a_finding(found.reading, lower, higher)
}

proof fn stays_a_finding(reading: Reading, lower: Level, higher: Level) {
  require lower.percent <= higher.percent
  claim if is_finding(reading, higher) { is_finding(reading, lower) }

  if reading.direction != :flat { margins_widen(reading.value.abs(), reading.error) }
}

// What one order makes of one shock.
data Trial { ranking: Ranking, shock: Int, curves: Paths, errors: List<Errors> }

fn Trial.new(sampling: Sampling, ranking: Ranking, shock: Int) -> Trial {
  require ranking.order.size == sampling.model.size(), 0 <= shock < sampling.model.size()

  Trial {
    ranking,
    shock,
    curves: responses(sampling.model, ranking, shock, sampling.frequency.horizon),
    errors: sampling.errors(ranking, shock),
  }
}

fn Trial.reading(self, sampling: Sampling, series: Int, span: Span) -> Reading {
  value = span.average(@curves[series], sampling.frequency)
  Reading {
    value,
    direction: direction(sampling.model, series, value),
    error: @errors[series].by_span[Int(span)],
    is_assumed: span == :at_once and @ranking.is_slower(series, @shock),
  }
}

// No level plays a part here, so none can change a curve, a direction or a verdict.
pub fn findings(sampling: Sampling, ranking: Ranking, shock: Int) -> Findings {
  require ranking.order.size == sampling.model.size(), 0 <= shock < sampling.model.size()
  spec model = sampling.model
  spec horizon = sampling.frequency.horizon
  claim result.shock == shock
  claim identical(result.curves, responses(model, ranking, shock, horizon))
  claim identical(result.errors, sampling.errors(ranking, shock))

  // Every swap of neighbors is tried, on the same model and the same shock.
  claim result.swapped.size == model.size() - 1
  claim every seam, curves in result.swapped {
    identical(curves, responses(model, ranking.swapped(seam), shock, horizon))
  }

  // There's a conclusion for every series and span.
  claim result.conclusions.map(found => (found.series, found.span)) == questions(ranking)

  // Each conclusion is read from those curves, and each side has its own order's error.
  claim every found in result.conclusions {
    is_read_from(found.reading, found.series, found.span, sampling, ranking, shock)
      and found.swapped.size == result.swapped.size
      and every seam, other in found.swapped {
        is_read_from(other, found.series, found.span, sampling, ranking.swapped(seam), shock)
      }
  }

  // What the order holds at zero is called assumed, and has no margin at any level.
  claim every found in result.conclusions {
    every level: Level {
      if found.span == :at_once and ranking.is_slower(found.series, shock) {
        found.reading.standing(level) == :assumed and found.reading.margin(level) == 0.0
      } else {
        found.reading.standing(level) != :assumed
      }
    }
  }

  own = Trial(sampling, ranking, shock)
  others =
    List.filled_by(ranking.order.size - 1, seam => Trial(sampling, ranking.swapped(seam), shock))
  conclusions = questions(ranking).map(((series, span)) => Conclusion {
    series,
    span,
    reading: own.reading(sampling, series, span),
    swapped: others.map(other => other.reading(sampling, series, span)),
  })

  swapped = others.map(other => other.curves)
  Findings { shock, curves: own.curves, errors: own.errors, swapped, conclusions }
}

spec fn is_read_from(
  reading: Reading,
  series: Int,
  span: Span,
  sampling: Sampling,
  ranking: Ranking,
  shock: Int,
) -> Bool {
  curves = responses(sampling.model, ranking, shock, sampling.frequency.horizon)
  identical(reading.value, span.average(curves[series], sampling.frequency))
    and reading.direction == direction(sampling.model, series, reading.value)
    and identical(reading.error, sampling.errors(ranking, shock)[series].by_span[Int(span)])
}

// Every series, from slow to fast, with every span.
fn questions(ranking: Ranking) -> List<(Int, Span)> {
  claim every series in ranking.order {
    every span: Span { result.has((series, span)) }
  }

  var asked = List<(Int, Span)>()
  for series in ranking.order {
    asked += [(series, :at_once), (series, :first_year), (series, :second_year)]
  }

  asked
}

pub fn Findings.about(self, series: Int) -> List<Conclusion> {
  @conclusions.filter(conclusion => conclusion.series == series)
}

pub fn Findings.with_verdict(self, verdict: Verdict) -> List<Conclusion> {
  @conclusions.filter(conclusion => conclusion.verdict() == verdict)
}

pub fn Findings.reversed_at(self, seam: Int) -> List<Conclusion> {
  @conclusions.filter(conclusion => conclusion.is_reversed_at(seam))
}

pub fn Findings.clear_reversal_count(self, level: Level) -> Int {
  @conclusions.count(conclusion => conclusion.reverses_clearly(level))
}

pub fn Findings.clear_reversal_count_at(self, seam: Int, level: Level) -> Int {
  @conclusions.count(conclusion => conclusion.is_clearly_reversed_at(seam, level))
}

// A conclusion, and a seam whose swap reverses it.
pub data Reversal { conclusion: Conclusion, seam: Int }

pub fn Reversal.is_clear(self, level: Level) -> Bool {
  @conclusion.is_clearly_reversed_at(@seam, level)
}

// The reversal whose weaker side is the furthest from flat, out of the clear ones if there are any.
pub fn Findings.starkest_reversal(self, model: Model, level: Level) -> Reversal? {
  var reversals = List<Reversal>()
  for seam in 0..@swapped.size {
    for conclusion in @reversed_at(seam) { reversals.push(Reversal { conclusion, seam }) }
  }

  reversals.max_by(it => {
    weaker = min(it.conclusion.reading.value.abs(), it.conclusion.swapped[it.seam].value.abs())
    (it.is_clear(level), (weaker / model.typical_surprise(it.conclusion.series)).ordered_bits())
  })
}
