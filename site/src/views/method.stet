import ../rules/conclusions { flat_share }

// A short account of the method, and of what it can't tell.
pub view Method() {
  <footer class="method">
    <section>
      <h2>"Fit"</h2>
      <p>
        "Each series is fitted to the recent past of them all, by least squares. That's a vector autoregression. What it fails to predict are the surprises. The order plays no part yet."
      </p>
    </section>
    <section>
      <h2>"Separate"</h2>
      <p>
        "Surprises arrive together, so the data can't say which caused which. A Cholesky factorization settles it by your order: each series' shock is the part of its surprise that slower ones don't explain."
      </p>
    </section>
    <section>
      <h2>"Swap"</h2>
      <p>
        "A conclusion is the direction of a response, at once or averaged over each of the next two years. Within {(flat_share * 100.0).to_fixed(0)}% of a series' typical surprise, it counts as flat. Each is tried again under every swap of neighbors."
      </p>
    </section>
    <section>
      <h2>"Doubt"</h2>
      <p>
        "The shaded range is the doubt that comes from the order alone, and isn't a confidence interval. A conclusion that holds may still be noise, and if two series really move each other at once, no order is right."
      </p>
    </section>
  </footer>
}
