// What's shown in place of curves that would be meaningless, and above those that are doubtful.
import icons { Icon }
import ../display/wording
import ../rules/model { Model }
import ../rules/screening { Problem }
import ../state

pub view Refusal(problem: Problem, on.see_data) {
  live explanation = wording.explain(problem, state.setup)

  <div class="refusal" role="alert">
    <Icon name={icons.circle_slash}/>
    <h2>{@explanation.title}</h2>
    <p>{@explanation.reason}</p>
    if state.stretch is not none and problem is not (:too_short | :too_few_series) {
      <p>"That's judged without the skipped rows."</p>
    }
    <p class="remedy">{@explanation.remedy}</p>
    <div class="fixes">
      for series in problem.suspects() {
        <button on.click={state.leave_out(series)}>"Leave out {state.names[series]}"</button>
      }
      if problem == :too_short and state.setup.most_lags() is some(lags) {
        <button on.click={state.set_lags(lags)}>"Use {lags.with_noun("lag", "lags")}"</button>
      }
      <button class="ghost" on.click={on.see_data()}>"See the data"</button>
    </div>
  </div>
}

pub view Cautions(model: Model) {
  live is_stable = screening.is_stable(model)

  if screening.is_thin(model) {
    <p class="caution">
      "There are fewer than three rows for each fitted weight, so much of what follows may be noise. The margins may be too narrow."
    </p>
  }
  if not @is_stable {
    <p class="caution">
      "In this fit, shocks don't die away, and the margins may be too narrow. If a series trends, try its change or its growth, under “Data and fit”."
    </p>
  }
}
