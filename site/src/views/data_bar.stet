// Where the data comes from, and the level of its margins.
import icons { Icon }
import ../rules/samples { Sample }
import ../state
import ./level_choice { LevelChoice }
import ./paste_dialog { PasteDialog }

pub view DataBar() {
  var is_pasting = false
  var text = ""

  fn choose(name: Str) {
    if Sample.from_name(name) is some(sample) {
      state.choose_sample(sample)
    } else {
      state.show_own_data()
    }
  }

  <div class="data-bar">
    <select
      aria-label="Data"
      value="{state.board.sample?.name else "own"}"
      on.change={choose(value)}
    >
      if state.has_own_data { <option value="own">"Your own series"</option> }
      <optgroup label="Invented">
        for sample in Sample.all { <option value={sample.name}>{sample.title}</option> }
      </optgroup>
    </select>
    <button on.click={@is_pasting = true}>
      <Icon name={icons.clipboard_paste}/>"Paste your own"
    </button>
    <LevelChoice/>
  </div>
  if @is_pasting {
    <PasteDialog
      text={edit @text}
      on.accept={
        state.use_sheet(value)
        @is_pasting = false
      }
      on.close={@is_pasting = false}
    />
  }
}
