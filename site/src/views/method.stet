import ../rules/conclusions { flat_share }

// A short account of the method, and of what it can't tell.
pub view Method() {
  <footer class="method">
    <section>
      <h2>"Fit"</h2>
      <p>
        "Each series is fitted to the recent past of them all, by least squares. That's a vector autoregression. What it fails to predict are the surprises. The order plays no part yet."
      </p>
    </section>
    <section>
      <h2>"Separate"</h2>
      <p>
        "Surprises arrive together, so the data can't say which caused which. A Cholesky factorization settles it by your order: each series' shock is the part of its surprise that slower ones don't explain."
      </p>
    </section>
    <section>
      <h2>"Swap"</h2>
      <p>
        "A conclusion is the direction of a response, at once or averaged over each of the next two years. Within {(flat_share * 100.0).to_fixed(0)}% of a series' typical surprise, it counts as flat. Each is tried again under every swap of neighbors."
      </p>
    </section>
    <section>
      <h2>"Measure"</h2>
      <p>
        "Another run of history would give other curves. A margin is that sampling error, in the weights and in how the surprises go together. A rise or fall beyond its margin is clear, and a reversal is clear only if both of its sides are."
      </p>
    </section>
    <section>
      <h2>"Doubt"</h2>
      <p>
        "The shaded range is the doubt that comes from the order alone, and isn't a confidence interval. The margins are approximate, and apply to one conclusion at a time, so among many a few will be clear by chance. If two series really move each other at once, no order is right."
      </p>
    </section>
  </footer>
}
