import widgets/toasts
import widgets/tooltips
import ./views/cards { Cards }
import ./views/data_bar { DataBar }
import ./views/method { Method }
import ./views/results { Results }
import ./views/source { Source }

view Page() {
  <div class="page">
    <header class="masthead">
      <hgroup>
        <h1>"Economic Shock Ordering Board"</h1>
        <p>
          "Rank the economy from slow to fast, and see which conclusions were only the ranking."
        </p>
      </hgroup>
      <DataBar/>
    </header>
    <main class="desk">
      <div>
        <Cards/>
        <Source/>
      </div>
      <Results/>
    </main>
    <Method/>
    <toasts.ToastList/>
    <tooltips.Tooltips/>
  </div>
}
