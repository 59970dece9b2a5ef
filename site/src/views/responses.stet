// The responses of every series to the chosen shock, and what can be concluded from them.
import icons { Icon }
import ../display/figures
import ../display/wording
import ../rules/conclusions { Conclusion, Findings }
import ../rules/model { Model }
import ../state
import ./legend { Legend }
import ./response_chart { ResponseChart }

pub view Responses(model: Model) {
  found = state.findings.get(state.shock) else return

  <Headline model={model} found={found}/>
  <div class="panels">
    for series in state.ranking.order { <Panel model={model} found={found} series={series}/> }
    <Legend/>
  </div>
}

view Headline(model: Model, found: Findings) {
  live starkest = found.starkest_reversal(model)

  <div class="headline" data-verdict={if @starkest is none { "holds" } else { "reverses" }}>
    <div aria-live="polite">
      <p class="eyebrow">"After a shock that raises {state.names[found.shock]}"</p>
      <h2>{wording.tally(found)}</h2>
      <p class="example">
        match @starkest {
          some(reversal) => "{wording.reversal(reversal, state.ranking, state.names)}"
          none => "{wording.reassurance(found)}"
        }
      </p>
    </div>
    if @starkest is some(reversal) {
      <button class="primary" on.click={state.swap(reversal.seam)}>
        <Icon name={icons.arrow_up_down}/>"Try that swap"
      </button>
    }
  </div>
}

view Panel(model: Model, found: Findings, series: Int) {
  live places = figures.places_for(model.typical_surprise(series))

  <article class="panel" data-series={series}>
    <header><h3>{state.names[series]}</h3></header>
    <ResponseChart found={found} series={series}/>
    <ul class="conclusions">
      for conclusion in found.about(series) key conclusion.span {
        <ConclusionTile conclusion={conclusion} places={@places}/>
      }
    </ul>
  </article>
}

view ConclusionTile(conclusion: Conclusion, places: Int) {
  reading = conclusion.reading

  <li
    data-verdict={conclusion.verdict().name}
    data-tip={wording.consequences(conclusion, state.ranking, state.names)}
    tabindex="0"
  >
    <span class="span">{conclusion.span.label}</span>
    <span class="reading">
      <b>
        if reading.value == 0.0 { "exactly" } else { {reading.direction.name} }
      </b>
      " {figures.signed(reading.value, places)}"
    </span>
    <span class="verdict">{conclusion.verdict().name}</span>
  </li>
}
