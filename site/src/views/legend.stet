// The key to the response charts, and to the words under them.
import ../display/wording
import ../state

pub view Legend(order_count: Int) {
  <aside class="legend" aria-label="Key">
    <h3>"Reading the charts"</h3>
    <p>
      "Each follows a shock of one standard deviation for {state.frequency.horizon} {state.frequency.name}s, in its series' own units."
    </p>
    <ul class="lines">
      <Entry label="Your order"><path class="curve yours" d="M2 7H30"/></Entry>
      <Entry label="Its {state.level.percent}% margin of sampling error">
        <path class="margin-bars" d="M4 1V13M12 1V13M20 1V13M28 1V13"/>
        <path class="margin-edge" d="M1 1H31M1 13H31"/>
      </Entry>
      if state.slower_seam is some(seam) {
        <Entry label={swapped(seam)}><path class="curve slower" d="M2 7H30"/></Entry>
      }
      if state.faster_seam is some(seam) {
        <Entry label={swapped(seam)}><path class="curve faster" d="M2 7H30"/></Entry>
      }
      <Entry label="The range of all {order_count.with_commas()} orders">
        <rect class="band" x="1" width="30" height="14"/>
      </Entry>
      <Entry label="Held at zero by your order"><circle class="pin" cx="16" cy="7" r="4.5"/></Entry>
      <Entry label="The share of all orders that agree">
        <path class="share" d="M2 7H30" opacity="0.25"/>
        <path class="share" d="M2 7H20"/>
      </Entry>
    </ul>
  </aside>
  <div class="terms">
    <dl aria-label="Beside sampling error">
      <dt>"Clear"</dt>
      <dd>"It rises or falls by more than its margin."</dd>
      <dt>"May be noise"</dt>
      <dd>"It rises or falls, but by no more than its margin."</dd>
      <dt>"Flat"</dt>
      <dd>"It's too small to count, whatever its margin."</dd>
      <dt>"Assumed"</dt>
      <dd>"Your order holds it at zero."</dd>
    </dl>
    <dl aria-label="Under a swap">
      <dt data-verdict="reverses">"Reverses"</dt>
      <dd>
        "A swap flips it: clearly if both sides are clear (shaded red), and otherwise not (a red strip)."
      </dd>
      <dt data-verdict="fragile">"Fragile"</dt>
      <dd>"A swap takes it to or from flat."</dd>
      <dt class="clear" data-verdict="holds">"Holds"</dt>
      <dd>"No swap of neighbors changes it. It's green only if it's clear."</dd>
    </dl>
  </div>
}

fn swapped(seam: Int) -> Text { "{wording.pair(seam, state.ranking, state.names)} swapped" }

// One line of a key. Its children are the swatch, which is drawn in a box of 32 by 14.
pub view Entry(label: Str, children: view()) {
  <li><svg viewBox="0 0 32 14" aria-hidden="true">children()</svg>{label}</li>
}
