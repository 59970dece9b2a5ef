// Every conclusion about every shock, and what each swap would do to them.
import browser
import fields
import icons { Icon }
import extra/data_table
import ../display/download { responses_csv }
import ../display/figures
import ../display/wording
import ../rules/conclusions { Conclusion, Direction, Standing }
import ../rules/model { Model }
import ../state

data ShockRow { shock: Int, name: Text }
ShockRow is fields.Fields

data SwapRow { seam: Int, pair: Text, correlation: F64, reversed: Int, clearly: Int }
SwapRow is fields.Fields

pub view Overview(model: Model, on.open) {
  live total = state.findings.sum(found => found.conclusions.size)
  live reversed = state.findings.sum(found => found.with_verdict(:reverses).size)
  live clear = state.findings.sum(found => found.clear_reversal_count(state.level))

  <div class="intro overview">
    <h2>
      "Across every shock, {@reversed} of {@total} conclusions can be reversed{wording.clear_share(@reversed, @clear)}"
    </h2>
    <p>
      "Each cell shows the direction at once, in year 1 and in year 2. The zeros below the diagonal aren't findings: your order assumes them. Point at a mark for its value and its {state.level.percent}% margin."
    </p>
  </div>
  <div class="sheet"><ShockTable on.open={on.open()}/></div>
  <p class="key">
    <span class="symbols">
      <span>"▲ rises, ▼ falls, clearly"</span>
      <span>"△ ▽ may be noise"</span>
      <span>"– flat"</span>
      <span>"0 assumed"</span>
    </span>
    <span><span class="mark clear" data-verdict="reverses">"▲"</span>"reverses clearly"</span>
    <span><span class="mark" data-verdict="reverses">"△"</span>"reverses, not clearly"</span>
    <span><span class="mark" data-verdict="fragile">"▲"</span>"fragile"</span>
    <span><span class="mark clear" data-verdict="holds">"▲"</span>"holds, and is clear"</span>
    <span><span class="mark" data-verdict="holds">"△"</span>"holds, but isn't clear"</span>
    <button class="small" on.click={download_curves()}>
      <Icon name={icons.download}/>"Download the curves"
    </button>
  </p>
  <div class="intro">
    <h3>"Where the order matters"</h3>
    <p>
      "When two series are surprised together, the slower one is given the credit. The stronger that link, the more a swap can change."
    </p>
  </div>
  <div class="sheet"><SwapTable model={model}/></div>
}

fn download_curves() {
  text = responses_csv(state.findings, state.ranking, state.names, state.frequency, state.level)
  Files.download(File([text], "responses.csv"))
}

view ShockTable(on.open) {
  live rows = state.ranking.order.map(shock => ShockRow { shock, name: state.names[shock] })
  live columns = [data_table.column("name", "A shock to", sortable: false)]
    + @rows.map(row => data_table.column("{row.shock}", row.name, has_data: false))
  live table = data_table.table(@rows, row => "{row.shock}", @columns)

  <data_table.Table
    table={@table}
    label="Conclusions by shock and series"
    cards={false}
    class="shock-table pin-first"
  >
    view cell(row, field) {
      found = state.findings.get(row.shock) else return
      if field.to_int() is some(series) {
        <span class="marks">
          for conclusion in found.about(series) key conclusion.span {
            <Mark conclusion={conclusion}/>
          }
        </span>
      } else {
        <button
          class="link"
          aria-label="See the responses to {row.name}"
          on.click={
            state.choose_shock(row.shock)
            on.open()
          }
        >
          {row.name}
        </button>
      }
    }
  </data_table.Table>
}

table symbol(direction: Direction, standing: Standing) -> Str {
  _      | :assumed => "0"
  :flat  | _        => "–"
  :rises | :clear   => "▲"
  :rises | _        => "△"
  :falls | :clear   => "▼"
  :falls | _        => "▽"
}

view Mark(conclusion: Conclusion) {
  reading = conclusion.reading
  standing = reading.standing(state.level)
  is_clear = conclusion.is_verdict_clear(state.level)
  reversal = if conclusion.verdict() == :reverses {
    "Reverses, {wording.clarity(is_clear)}. "
  } else {
    ""
  }

  words = "{conclusion.span.label}: {state.phrasing.estimate(conclusion.series, reading)}, {standing.label}. {reversal}"
    + state.phrasing.consequences(conclusion)

  <span
    class="mark"
    role="img"
    aria-label={words}
    data-tip={words}
    data-verdict={conclusion.verdict().name}
    class.clear={is_clear}
  >
    {symbol(reading.direction, standing)}
  </span>
}

const swap_columns: List<data_table.Column> = [
  data_table.column("pair", "Neighbors", sortable: false),
  data_table.column("correlation", "Correlation of surprises", sortable: false),
  data_table.column("reversed", "Conclusions reversed", sortable: false),
  data_table.column("clearly", "Clearly reversed", sortable: false),
]

view SwapTable(model: Model) {
  live rows = List.filled_by(model.size() - 1, seam => SwapRow {
    seam,
    pair: wording.pair(seam, state.ranking, state.names),
    correlation: model.correlation(state.ranking.order[seam], state.ranking.order[seam + 1]),
    reversed: state.findings.sum(found => found.reversed_at(seam).size),
    clearly: state.findings.sum(found => found.clear_reversal_count_at(seam, state.level)),
  })

  live table = data_table.table(@rows, row => "{row.seam}", swap_columns)

  <data_table.Table table={@table} label="Swaps" class="swap-table">
    view cell(row, field) {
      match field {
        "pair" => <span class="name">{row.pair}</span>
        "correlation" => <span class="correlation">
          <span class="bar" style.width="{(row.correlation.abs() * 8.0).round_to(2)}rem"></span>
          {figures.signed(row.correlation, 2)}
        </span>
        "reversed" => <span class="reversed" class.some={row.reversed > 0}>"{row.reversed}"</span>
        else => <span class="clearly" class.some={row.clearly > 0}>"{row.clearly}"</span>
      }
    }
  </data_table.Table>
}
