// One series' response to the chosen shock.
import ../display/plot { Plot }
import ../rules/conclusions { Findings }
import ../state
import ./axes { PeriodTick, ValueAxis }

pub view ResponseChart(found: Findings, series: Int) {
  live curve = found.curves[series]
  live horizon = state.frequency.horizon
  live area = Plot.around([0.0] + @curve, @horizon)

  <svg
    class="chart"
    viewBox="0 0 {plot.width} {plot.height}"
    role="img"
    aria-label="The response of {state.names[series]} to a shock to {state.names[found.shock]}"
  >
    <ValueAxis area={@area}/>
    for part in 0..=4 {
      period = @horizon * part / 4
      <PeriodTick area={@area} period={period} label="{period}"/>
    }
    <path class="curve yours" d={@area.line(@curve)}/>
  </svg>
}
