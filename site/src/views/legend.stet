// The key to the response charts.
import ../display/wording
import ../state

pub view Legend(order_count: Int) {
  <aside class="legend" aria-label="Key">
    <h3>"Reading the charts"</h3>
    <p>
      "Each follows a shock of one standard deviation for {state.frequency.horizon} {state.frequency.name}s, in its series' own units."
    </p>
    <ul class="lines">
      <Entry label="Your order"><path class="curve yours" d="M2 7H30"/></Entry>
      if state.slower_seam is some(seam) {
        <Entry label={swapped(seam)}><path class="curve slower" d="M2 7H30"/></Entry>
      }
      if state.faster_seam is some(seam) {
        <Entry label={swapped(seam)}><path class="curve faster" d="M2 7H30"/></Entry>
      }
      <Entry label="The range of all {order_count.with_commas()} orders">
        <rect class="band" x="1" width="30" height="14"/>
      </Entry>
      <Entry label="Held at zero by your order"><circle class="pin" cx="16" cy="7" r="4.5"/></Entry>
      <Entry label="The share of all orders that agree">
        <path class="share" d="M2 7H30" opacity="0.25"/>
        <path class="share" d="M2 7H20"/>
      </Entry>
    </ul>
    <dl>
      <dt data-verdict="reverses">"Reverses"</dt>
      <dd>"A swap flips it (shaded red)."</dd>
      <dt data-verdict="fragile">"Fragile"</dt>
      <dd>"A swap takes it to or from flat."</dd>
      <dt data-verdict="holds">"Holds"</dt>
      <dd>"No swap of neighbors changes it."</dd>
    </dl>
  </aside>
}

fn swapped(seam: Int) -> Text { "{wording.pair(seam, state.ranking, state.names)} swapped" }

view Entry(label: Str, children: view()) {
  <li><svg viewBox="0 0 32 14" aria-hidden="true">children()</svg>{label}</li>
}
