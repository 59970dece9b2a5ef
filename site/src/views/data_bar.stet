// Where the data comes from.
import ../rules/samples { Sample }
import ../state

pub view DataBar() {
  <div class="data-bar">
    <label>
      "Data"
      <select
        value={state.board.sample else Sample.monetary}
        on.change={state.choose_sample(value)}
      >
        for sample in Sample.all {
          <option value={sample.name}>{sample.title}</option>
        }
      </select>
    </label>
  </div>
}
