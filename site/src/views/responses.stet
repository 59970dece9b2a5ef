// The responses of every series to the chosen shock.
import ../rules/model { Model }
import ../state
import ./response_chart { ResponseChart }

pub view Responses(model: Model) {
  live found = state.findings[state.shock]

  <div class="panels">
    for series in state.ranking.order {
      <article class="panel" data-series={series}>
        <header><h3>{state.names[series]}</h3></header>
        <ResponseChart found={@found} series={series}/>
      </article>
    }
  </div>
}
