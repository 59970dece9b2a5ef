import ../rules/level { Level }
import ../state

// The level of every margin on the page.
pub view LevelChoice() {
  <label class="level">
    "Margins at"
    <select value={state.level} on.change={state.set_level(value)}>
      for level in Level.all { <option value={level.name}>"{level.percent}%"</option> }
    </select>
  </label>
}
