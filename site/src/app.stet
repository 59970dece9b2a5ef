import widgets/tooltips
import ./state
import ./views/cards { Cards }
import ./views/data_bar { DataBar }
import ./views/refusal { Refusal }
import ./views/responses { Responses }

view Page() {
  <div class="page">
    <header class="masthead">
      <hgroup>
        <h1>"Economic Shock Ordering Board"</h1>
        <p>
          "Rank the economy from slow to fast, and see which conclusions were only the ranking."
        </p>
      </hgroup>
      <DataBar/>
    </header>
    <main class="desk">
      <Cards/>
      <section class="results" aria-label="Results">
        match state.outcome {
          :ready(model) => <Responses model={model}/>
          :refused(problem) => <Refusal problem={problem}/>
        }
      </section>
    </main>
    <tooltips.Tooltips/>
  </div>
}
