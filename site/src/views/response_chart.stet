// One series' response to the chosen shock.
import ../display/plot { Plot }
import ../rules/calendar { Span }
import ../rules/conclusions { Findings }
import ../rules/survey { Range, Survey }
import ../state
import ./axes { PeriodTick, ValueAxis }

pub view ResponseChart(found: Findings, survey: Survey, series: Int, edit pointed: Int?) {
  live curve = found.curves[series]
  live horizon = state.frequency.horizon
  live range = survey.range(series)
  live margin = Range.around(@curve, found.errors[series], state.level)

  // The scale suits every order and level, so it stays still while the cards move.
  live area = Plot.around([0.0] + survey.extremes(series), @horizon)

  <svg
    class="chart"
    viewBox="0 0 {plot.width} {plot.height}"
    role="img"
    aria-label="The response of {state.names[series]} to a shock to {state.names[found.shock]}, with its {state.level.percent}% margin"
    on.pointermove={@pointed = @area.period_at(event.x * plot.width / event.width)}
    on.pointerleave={@pointed = none}
  >
    for conclusion in found.about(series) key conclusion.span {
      if conclusion.verdict() == :reverses {
        <ReversedSpan
          area={@area}
          span={conclusion.span}
          is_clear={conclusion.reverses_clearly(state.level)}
        />
      }
    }
    <path class="band" d={@area.band(@range.lowest, @range.highest)}/>
    <ValueAxis area={@area}/>
    for part in 0..=4 {
      period = @horizon * part / 4
      <PeriodTick area={@area} period={period} label="{period}"/>
    }
    <path class="margin-bars" d={@area.bars(@margin.lowest, @margin.highest)}/>
    <path class="margin-edge" d={@area.band(@margin.lowest, @margin.highest)}/>
    if state.slower_seam is some(seam) {
      <path class="curve slower" d={@area.line(found.swapped[seam][series])}/>
    }
    if state.faster_seam is some(seam) {
      <path class="curve faster" d={@area.line(found.swapped[seam][series])}/>
    }
    <path class="curve yours" d={@area.line(@curve)}/>
    if state.has_to_wait(series, found.shock) {
      <circle class="pin" cx={@area.x(0.0)} cy={@area.y(@curve[0])} r="4.5"/>
    }
    if @pointed is some(period) and @curve.get(period) is some(value) {
      x = @area.x(F64(period))
      <line class="crosshair" x1={x} x2={x} y1={plot.top} y2={plot.bottom}/>
      <circle class="point" cx={x} cy={@area.y(value)} r="3.5"/>
    }
  </svg>
}

// Shades the periods that a reversed conclusion is about. Unless the reversal is clear, that's just
// a strip along the top.
view ReversedSpan(area: Plot, span: Span, is_clear: Bool) {
  (first, last) = span.periods(state.frequency)
  (from, to) = (max(area.x(F64(first) - 0.5), plot.left - 5.0), area.x(F64(last) + 0.5))

  <rect
    class="reversed-span"
    class.clear={is_clear}
    x={from}
    width={(to - from - 1.0).round_to(1)}
    y={plot.top}
    height={if is_clear { plot.bottom - plot.top } else { 5.0 }}
  />
}
