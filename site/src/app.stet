import widgets/toasts
import widgets/tooltips
import ./rules/desk { Desk }
import ./state
import ./views/cards { Cards }
import ./views/data_bar { DataBar }
import ./views/data_sheet { DataSheet }
import ./views/method { Method }
import ./views/overview
import ./views/refusal { Refusal }
import ./views/results { Results }
import ./views/source { Source }

// These views have the controls for the data, its fit, the shock and the level. Whatever else the
// page saves is a move of a card. That covers the drag, the swap buttons and "Try that swap".
claim never uses Storage.set except [
  state.move_card,
  DataBar,
  Source,
  DataSheet,
  Refusal,
  cards.ShockButton,
  overview.ShockTable,
]

// Only a paste, or its Undo, puts one set of pasted series in the place of another.
claim never uses Desk.replace_own except [state.use_sheet]

view Page() {
  <div class="page">
    <header class="masthead">
      <hgroup>
        <h1>"Economic Shock Ordering Board"</h1>
        <p>
          "Rank the economy from slow to fast, and see which conclusions were only the ranking."
        </p>
      </hgroup>
      <DataBar/>
    </header>
    <main class="desk">
      <div>
        <Cards/>
        <Source/>
      </div>
      <Results/>
    </main>
    <Method/>
    <toasts.ToastList/>
    <tooltips.Tooltips/>
  </div>
}
