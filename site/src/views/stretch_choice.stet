// The controls for the stretch that the fit skips, and how many rows that leaves.
import ../display/wording
import ../rules/stretch { End }
import ../rules/typing { Key, Typing, with_key }
import ../state

pub view StretchChoice() {
  live names = wording.row_names(state.setup.sheet.labels)
  live fitted = state.setup.fitted_count(state.setup.lags)
  live count = "{@fitted.with_commas()} {if @fitted == 1 { "row is" } else { "rows are" }}"

  <div class="settings">
    <EndChoice end={:first} label="First row to skip" names={@names}/>
    <EndChoice end={:last} label="Last row to skip" names={@names}/>
    <button disabled={state.stretch is none} on.click={state.set_stretch(none)}>
      "Clear the stretch"
    </button>
  </div>
  <p class="fitted-rows">
    <b role="status">
      if state.outcome is :ready(_) {
        "{@count} fitted."
      } else {
        "{@count} left to fit, but the data is refused."
      }
    </b>
    " A row isn't fitted if it's skipped, or if it looks back to a skipped row or past the start of the table."
    if state.stretch is not none { " The histories have a dashed box round the skipped rows." }
  </p>
}

view EndChoice(end: End, label: Str, names: List<Text>) {
  var typing: Typing? = none

  fn type_key(event: KeyEvent) {
    is_modified = event.ctrl or event.alt or event.meta
    key = Key { text: event.key, is_modified, time: event.time_stamp }
    if not key.is_character() { return }
    @typing = with_key(@typing, key, names, () => state.newest_stretch())
    if @typing is some(typed) {
      event.prevent_default()
      state.set_stretch(typed.stretch(end, names))
    }
  }

  <label>
    {label}
    <select
      value={if state.stretch is some(stretch) { "{stretch.row_at(end)}" } else { "" }}
      on.change={
        @typing = none
        if value.to_int() is some(row) { state.set_stretch_end(end, row) }
      }
      on.keydown={type_key(event)}
      on.blur={@typing = none}
    >
      if state.stretch is none { <option value="">"None"</option> }
      for row, name in names key row { <option value="{row}">{name}</option> }
    </select>
  </label>
}
