import icons { Icon }
import ../rules/samples
import ../state

// Says that a sample is invented, and offers another run of the same economy.
pub view Source() {
  sample = state.board.sample else return

  <div class="source">
    <p><b>"These series are invented. "</b>{samples.story(sample)}</p>
    <button class="small" on.click={state.invent_again()}>
      <Icon name={icons.dices}/>"Invent another history"
    </button>
  </div>
}
