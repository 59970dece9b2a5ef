// The responses of every series to the chosen shock, and what can be concluded from them.
import icons { Icon }
import ../display/figures
import ../display/wording
import ../rules/conclusions { Conclusion, Findings }
import ../rules/model { Model }
import ../rules/sampling { Sampling }
import ../rules/survey { Survey }
import ../state
import ./legend { Legend }
import ./response_chart { ResponseChart }

pub view Responses(sampling: Sampling) {
  // The period under the pointer, which all the charts show together.
  var pointed: Int? = none
  live survey = Survey(sampling, state.shock)

  model = sampling.model
  found = state.findings.get(state.shock) else return

  <Headline model={model} found={found}/>
  <div class="panels">
    for series in state.ranking.order {
      <Panel model={model} found={found} survey={@survey} series={series} pointed={edit @pointed}/>
    }
    <Legend order_count={@survey.order_count()}/>
  </div>
}

view Headline(model: Model, found: Findings) {
  live starkest = found.starkest_reversal(model, state.level)

  <div
    class="headline"
    data-verdict={if @starkest is none { "holds" } else { "reverses" }}
    class.clear={found.clear_reversal_count(state.level) > 0}
  >
    <div aria-live="polite">
      <p class="eyebrow">"After a shock that raises {state.names[found.shock]}"</p>
      <h2>{wording.tally(found, state.level)}</h2>
      <p class="example">
        match @starkest {
          some(reversal) => "{state.phrasing.reversal(reversal)}"
          none => "{wording.reassurance(found)}"
        }
      </p>
    </div>
    if @starkest is some(reversal) {
      <button class="primary" disabled={not state.can_swap} on.click={state.swap(reversal.seam)}>
        <Icon name={icons.arrow_up_down}/>"Try that swap"
      </button>
    }
  </div>
}

view Panel(model: Model, found: Findings, survey: Survey, series: Int, edit pointed: Int?) {
  <article class="panel" data-series={series}>
    <header>
      <h3>{state.names[series]}</h3>
      if @pointed is some(period) and period <= state.frequency.horizon {
        <Readout found={found} series={series} period={period}/>
      }
    </header>
    <ResponseChart found={found} survey={survey} series={series} pointed={edit @pointed}/>
    <ul class="conclusions">
      for conclusion in found.about(series) key conclusion.span {
        <ConclusionTile
          conclusion={conclusion}
          agreeing={survey.agreeing(model, conclusion)}
          order_count={survey.order_count()}
        />
      }
    </ul>
  </article>
}

// The value of each curve in one period, with the margin of this order's.
view Readout(found: Findings, series: Int, period: Int) {
  live places = state.places[series]
  live swapped = found.swapped.map(curves => figures.signed(curves[series][period], @places))

  margin = state.level.margin(found.errors[series].by_period[period])

  <p class="readout">
    <span class="muted">"{state.frequency.name} {period}"</span>
    <b>{figures.with_margin(found.curves[series][period], margin, @places)}</b>
    if state.slower_seam is some(seam) { <span class="slower">{@swapped[seam]}</span> }
    if state.faster_seam is some(seam) { <span class="faster">{@swapped[seam]}</span> }
  </p>
}

view ConclusionTile(conclusion: Conclusion, agreeing: Int, order_count: Int) {
  (reading, places) = (conclusion.reading, state.places[conclusion.series])
  is_clear = conclusion.is_verdict_clear(state.level)
  consequences = state.phrasing.consequences(conclusion)
  agreement = "{agreeing.with_commas()} of all {order_count.with_commas()} orders"

  <li
    data-verdict={conclusion.verdict().name}
    class.clear={is_clear}
    data-tip="{consequences} You'd conclude the same in {agreement}."
    tabindex="0"
  >
    <span class="span">{conclusion.span.label}</span>
    <span class="reading">
      <b>
        if reading.is_assumed { "exactly" } else { {reading.direction.name} }
      </b>
      " {figures.signed(reading.value, places)}"
    </span>
    <span class="margin">{figures.margin(reading.value, reading.margin(state.level), places)}</span>
    <span class="standing">{reading.standing(state.level).label}</span>
    <span class="verdict">{conclusion.verdict().name}</span>
    if conclusion.verdict() == :reverses {
      <span class="clarity">{wording.clarity(is_clear)}</span>
    }
    <span class="agreement" role="img" aria-label="The same in {agreement}">
      <span style.width="{100 * agreeing / order_count}%"></span>
    </span>
  </li>
}
