// The board itself: a card for each series, from slow to fast, with a swap between each pair.
import icons { Icon }
import extra/sortable
import ../display/wording
import ../state

pub view Cards() {
  <section class="board" aria-label="Ranking">
    <h2>"Your order"</h2>
    <p class="hint">
      "Drag the cards to rank them, and press a bolt to choose the shock. Nothing can react at once to a shock from below it."
    </p>
    <p class="pole"><Icon name={icons.snail}/>"Slow"</p>
    <div class="ladder">
      <sortable.Column board={state.cards} index={0} label="Series from slow to fast" class="cards">
        view row(series) { <Card series={series}/> }
      </sortable.Column>
      <div class="seams">
        for seam in 0..state.names.size - 1 { <Seam seam={seam}/> }
      </div>
    </div>
    <p class="pole"><Icon name={icons.rabbit}/>"Fast"</p>
  </section>
}

view Card(series: Int) {
  // A card that's being removed may be asked to draw once more.
  name = state.names.get(series) else return

  <div class="series-card" class.shocked={series == state.shock}>
    <span class="place">"{state.ranking.place_of(series) + 1}"</span>
    <div class="words">
      <strong>{name}</strong>
      <small>{role_of(series)}</small>
    </div>
    <ShockButton series={series} name={name}/>
  </div>
}

view ShockButton(series: Int, name: Str) {
  <button
    class="icon zap"
    aria-label="Shock {name}"
    aria-pressed={series == state.shock}
    data-tip="Shock {name}"
    on.click={state.choose_shock(series)}
  >
    <Icon name={icons.zap}/>
  </button>
}

fn role_of(series: Int) -> Str {
  if series == state.shock { return "is shocked" }
  if state.has_to_wait(series, state.shock) { "has to wait" } else { "can react at once" }
}

view Seam(seam: Int) {
  if seam >= state.names.size - 1 { return }

  label = "Swap {wording.pair(seam, state.ranking, state.names)}"
  reversed = state.findings.get(state.shock)?.reversed_at(seam).size else 0
  clear = state.findings.get(state.shock)?.clear_reversal_count_at(seam, state.level) else 0
  share = wording.clear_share(reversed, clear)
  tip = if reversed == 0 {
    label
  } else {
    "{label}, which reverses {reversed.with_noun("conclusion", "conclusions")} about this shock{share}"
  }

  <div
    class="seam"
    class.slower={state.slower_seam == seam}
    class.faster={state.faster_seam == seam}
  >
    <button
      class="icon"
      aria-label={label}
      data-tip={tip}
      disabled={not state.can_swap}
      on.click={state.swap(seam)}
    >
      <Icon name={icons.arrow_up_down}/>
    </button>
    if reversed > 0 {
      <span class="count" class.clear={clear > 0}>
        "{reversed}"<span class="sr-only">" reversed{share}"</span>
      </span>
    }
  </div>
}
