// The data, and how it's fitted.
import fields
import extra/data_table
import ../display/plot { Plot }
import ../display/wording
import ../rules/calendar { Frequency }
import ../rules/model { Lags, max_lags }
import ../rules/setup { Treatment, max_series }
import ../state
import ./stretch_choice { StretchChoice }

data SeriesRow { column: Int, name: Text }
SeriesRow is fields.Fields

data PeriodRow { row: Int, label: Text }
PeriodRow is fields.Fields

pub view DataSheet() {
  live rows = state.setup.history_size()

  <div class="intro">
    <h2>
      "{state.names.size} series over {@rows.with_commas()} {state.frequency.name}{if @rows == 1 { "" } else { "s" }}"
    </h2>
    <p class="needs">
      "The fit needs at least {wording.least_rows(state.setup)}, and can take up to {max_series} series. If one keeps growing, try its change or its growth."
    </p>
  </div>
  <Settings/>
  <StretchChoice/>
  <div class="sheet"><SeriesTable/></div>
  <details>
    <summary>"The numbers, as given"</summary>
    <div class="sheet"><PeriodTable/></div>
  </details>
}

view Settings() {
  <div class="settings">
    <label>
      "Lags"
      <select
        value="{state.setup.lags}"
        on.change={
          if value.to_int() is some(number) and Lags.of(number) is some(lags) {
            state.set_lags(lags)
          }
        }
      >
        for lags in 1..=max_lags {
          <option value="{lags}">
            "Look back {lags.with_noun(state.frequency.name, "{state.frequency.name}s")}"
          </option>
        }
      </select>
    </label>
    <label>
      "Each row is a"
      <select value={state.frequency} on.change={state.set_frequency(value)}>
        for frequency in Frequency.all { <option value={frequency.name}>{frequency.name}</option> }
      </select>
    </label>
  </div>
}

const series_columns: List<data_table.Column> = [
  data_table.column("name", "Series", sortable: false, cell_class: "wrap"),
  data_table.column("history", "History", has_data: false),
  data_table.column("use", "Use", has_data: false),
]

view SeriesTable() {
  live given = state.setup.sheet.columns
  live rows = List.filled_by(@given.size, column => SeriesRow { column, name: @given[column].name })
  live table = data_table.table(@rows, row => "{row.column}", series_columns)

  <data_table.Table table={@table} label="Series">
    view cell(row, field) {
      column = @given.get(row.column) else return
      match field {
        "name" => <strong class="name">{row.name}</strong>
        "history" => <Sparkline
          values={column.values}
          is_used={state.setup.used().has(row.column)}
        />
        else => <TreatmentChoice column={row.column} name={row.name}/>
      }
    }
  </data_table.Table>
}

view Sparkline(values: List<F64>, is_used: Bool) {
  area = Plot.around(values, max(values.size - 1, 1))

  <svg
    class="sparkline"
    class.unused={not is_used}
    viewBox="{plot.left} 0 {plot.right - plot.left} {plot.bottom}"
    preserveAspectRatio="none"
    aria-hidden="true"
  >
    if state.stretch is some(stretch) {
      <path class="skipped" d={area.box(stretch.first, stretch.last, area.last_period)}/>
    }
    <path class="values" d={area.line(values)}/>
  </svg>
}

view TreatmentChoice(column: Int, name: Str) {
  chosen = state.setup.treatments.get(column) else return

  <select aria-label="Use {name}" value={chosen} on.change={state.treat(column, value)}>
    for treatment in Treatment.all {
      <option value={treatment.name} disabled={not state.setup.allows(column, treatment)}>
        {treatment.label}
      </option>
    }
  </select>
}

view PeriodTable() {
  live sheet = state.setup.sheet
  live rows =
    List.filled_by(@sheet.labels.size, row => PeriodRow { row, label: @sheet.labels[row] })
  live columns = [data_table.column("label", "Period", sortable: false)]
    + List.filled_by(@sheet.columns.size, column => {
      data_table.column("{column}", @sheet.columns[column].name, numeric: true, has_data: false)
    })

  live table = data_table.table(@rows, row => "{row.row}", @columns)

  <data_table.Table table={@table} label="Numbers" cards={false} class="numbers pin-first">
    view cell(row, field) {
      if field.to_int() is some(column) {
        value = @sheet.columns.get(column)?.values.get(row.row) else return
        "{value.without_exponent()}"
      } else {
        {row.label}
        if state.stretch is some(stretch) and stretch.has(row.row) {
          " "<span class="badge skipped-row">"skipped"</span>
        }
      }
    }
  </data_table.Table>
  <data_table.Footer table={@table}/>
}
