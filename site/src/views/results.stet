// The tabs beside the board.
import widgets/tabs
import ../display/wording
import ../state
import ./data_sheet { DataSheet }
import ./forecasts { Forecasts }
import ./overview { Overview }
import ./refusal { Cautions, Refusal }
import ./responses { Responses }

table Tab    | label: Str {
  responses  | "Responses"
  overview   | "All shocks"
  forecasts  | "Forecasts"
  data_sheet | "Data and fit"
}

pub view Results() {
  var tab = Tab.responses

  <section class="results" aria-label="Results">
    <tabs.Tabs
      id="results"
      aria-label="Results"
      items={Tab.all}
      selected={@tab}
      on.select={@tab = value}
    >
      view label(item) { {item.label} }
    </tabs.Tabs>
    <tabs.Panel id="results">
      if state.stretch is some(stretch) {
        <p class="skipping">
          "The fit skips "<b>{wording.stretch_name(stretch, state.setup.sheet.labels)}</b>"."
        </p>
      }
      match state.outcome {
        _ if @tab == :data_sheet => <DataSheet/>
        :refused(problem) => <Refusal problem={problem} on.see_data={@tab = :data_sheet}/>
        :ready(model) => {
          <Cautions model={model}/>
          match @tab {
            :overview => <Overview model={model} on.open={@tab = :responses}/>
            :forecasts => <Forecasts model={model}/>
            else => if state.sampling is some(sampling) { <Responses sampling={sampling}/> }
          }
        }
      }
    </tabs.Panel>
  </section>
}
