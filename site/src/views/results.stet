// The tabs beside the board.
import widgets/tabs
import ../state
import ./forecasts { Forecasts }
import ./overview { Overview }
import ./refusal { Refusal }
import ./responses { Responses }

table Tab   | label: Str {
  responses | "Responses"
  overview  | "All shocks"
  forecasts | "Forecasts"
}

pub view Results() {
  var tab = Tab.responses

  <section class="results" aria-label="Results">
    <tabs.Tabs
      id="results"
      aria-label="Results"
      items={Tab.all}
      selected={@tab}
      on.select={@tab = value}
    >
      view label(item) { {item.label} }
    </tabs.Tabs>
    <tabs.Panel id="results">
      match state.outcome {
        :refused(problem) => <Refusal problem={problem}/>
        :ready(model) => match @tab {
          :responses => <Responses model={model}/>
          :overview => <Overview model={model} on.open={@tab = :responses}/>
          :forecasts => <Forecasts model={model}/>
        }
      }
    </tabs.Panel>
  </section>
}
