// The fit and the forecasts. Nothing here reads the ranking.
import ../display/figures
import ../display/plot { Plot }
import ../rules/model { Model }
import ../state
import ./axes { PeriodTick, ValueAxis }
import ./legend { Entry }

// How many of the latest rows a chart shows.
const rows_shown = 40

pub view Forecasts(model: Model) {
  live history = state.setup.history()
  live forecast = model.forecast(@history, 2 * state.frequency.per_year)

  <div class="intro">
    <h2>"Move any card. Nothing here changes."</h2>
    <p>
      "Every order fits the data equally well and forecasts the same, so the data can't choose one for you."
    </p>
  </div>
  <ul class="key">
    <Entry label="Data"><path class="curve actual" d="M2 7H30"/></Entry>
    <Entry label="Fitted, one {state.frequency.name} ahead">
      <path class="curve fitted" d="M2 7H30"/>
    </Entry>
    <Entry label="Forecast"><path class="curve ahead" d="M2 7H30"/></Entry>
    if state.stretch is not none {
      <Entry label="Skipped by the fit. Forecasts still start from the latest rows.">
        <path class="skipped" d="M2 1V13H30V1Z"/>
      </Entry>
    }
  </ul>
  <div class="panels">
    for series, path in @forecast key series {
      <Panel model={model} series={series} actual={@history[series]} forecast={path}/>
    }
  </div>
}

view Panel(model: Model, series: Int, actual: List<F64>, forecast: List<F64>) {
  name = state.names.get(series) else return
  surprise = model.typical_surprise(series)
  places = figures.forecast_places(surprise)

  <article class="panel" data-series={series}>
    <header>
      <h3>{name}</h3>
      <small class="surprise">"typical surprise ±{figures.plain(surprise, places)}"</small>
    </header>
    <Chart name={name} actual={actual} fitted={model.fitted(series)} forecast={forecast}/>
    <dl>
      <div>
        <dt>"Latest"</dt><dd>{figures.plain(latest(actual, 1)[0], places)}</dd>
      </div>
      for years, label in ["In a year", "In two years"] key years {
        value = forecast[(years + 1) * state.frequency.per_year - 1]
        <div><dt>{label}</dt><dd>{figures.plain(value, places)}</dd></div>
      }
    </dl>
  </article>
}

fn latest(values: [F64], count: Size) -> List<F64> { values[values.size - count..].list() }

view Chart(name: Str, actual: List<F64>, fitted: List<F64>, forecast: List<F64>) {
  labels = state.setup.sheet.labels
  count = min(actual.size - state.setup.lags, rows_shown)
  first_row = labels.size - count
  periods = state.setup.fitted_rows().filter(row => row >= first_row).map(row => row - first_row)
  (seen, expected, now) = (latest(actual, count), latest(fitted, periods.size), count - 1)
  area = Plot.around(seen + expected + forecast, now + forecast.size)

  <svg
    class="chart"
    viewBox="0 0 {plot.width} {plot.height}"
    role="img"
    aria-label="The fit and the forecast of {name}"
  >
    <rect
      class="future"
      x={area.x(F64(now))}
      width={plot.right - area.x(F64(now))}
      y={plot.top}
      height={plot.bottom - plot.top}
    />
    if state.stretch is some(stretch) and stretch.last >= first_row {
      <path class="skipped" d={area.box(stretch.first - first_row, stretch.last - first_row, now)}/>
    }
    <ValueAxis area={area}/>
    for period in [0, now / 2, now] {
      <PeriodTick area={area} period={period} label={labels[first_row + period].first_bytes(12)}/>
    }
    <path class="curve actual" d={area.line(seen)}/>
    <path class="curve fitted" d={area.broken_line(periods, expected)}/>
    <path class="curve ahead" d={area.line([seen[now]] + forecast, from: now)}/>
  </svg>
}
