import widgets/toasts
import widgets/tooltips
import ./views/cards { Cards }
import ./views/data_bar { DataBar }
import ./views/results { Results }

view Page() {
  <div class="page">
    <header class="masthead">
      <hgroup>
        <h1>"Economic Shock Ordering Board"</h1>
        <p>
          "Rank the economy from slow to fast, and see which conclusions were only the ranking."
        </p>
      </hgroup>
      <DataBar/>
    </header>
    <main class="desk">
      <Cards/>
      <Results/>
    </main>
    <toasts.ToastList/>
    <tooltips.Tooltips/>
  </div>
}
