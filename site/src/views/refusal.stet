import icons { Icon }
import ../display/wording
import ../rules/screening { Problem }
import ../state

// Says why there are no curves.
pub view Refusal(problem: Problem) {
  live explanation = wording.explain(problem, state.setup)

  <div class="refusal" role="alert">
    <Icon name={icons.circle_slash}/>
    <h2>{@explanation.title}</h2>
    <p>{@explanation.reason}</p>
    <p class="remedy">{@explanation.remedy}</p>
  </div>
}
