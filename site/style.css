@import "stet/look";

@palette { color: #1f4e79; gray: warm }

:root {
  --font-heading: "Iowan Old Style", Charter, Georgia, "Liberation Serif", serif;
  --font-size: 15px;
  --radius: 8px;
  --paper: light-dark(#f6f3ec, #141311);
  --sheet: light-dark(#fffefb, #1e1d1a);
  --background: var(--sheet);
  --hairline: light-dark(#e2ddd1, #393631);
  --ink: light-dark(#17375a, #b4d3f5);
  --slower: light-dark(#0b7f86, #52cdd3);
  --faster: light-dark(#8a4fc4, #c9a0f5);
  --reverses: light-dark(#bb2b20, #ff9084);
  --fragile: light-dark(#855c00, #e5b957);
  --holds: light-dark(#2f6f45, #82c99b);
}

html, body { background: var(--paper); }
h1, h2, h3 { font-family: var(--font-heading); }
h2, h3, p { margin-block: 0; }

.page { max-width: 96rem; margin-inline: auto; padding: 1.25rem clamp(0.75rem, 2.5vw, 2rem) 3rem; }

.masthead {
  display: flex;
  flex-wrap: wrap;
  gap: 0.75rem 2rem;
  align-items: end;
  justify-content: space-between;
  margin-bottom: 1.25rem;
  padding-bottom: 1rem;
  border-bottom: 3px double color-mix(in srgb, var(--ink) 45%, transparent);
}
.masthead h1 { color: var(--ink); font-size: clamp(1.5rem, 3vw, 2rem); letter-spacing: -0.01em; }

.desk { display: grid; gap: 1.5rem 1.75rem; align-items: start; grid-template-columns: minmax(0, 1fr); }
@media (min-width: 52rem) {
  .desk { grid-template-columns: 19.5rem minmax(0, 1fr); }
  .desk > :first-child { position: sticky; top: 1rem; }
}

.results [role="tabpanel"] { margin: 0; padding: 0.875rem 0 0; }
.intro { margin-bottom: 0.75rem; }
.intro h2 { font-size: clamp(1.25rem, 2.2vw, 1.6rem); }
.intro p { max-width: 62rem; color: var(--muted-foreground); }

/* A row of labeled controls. */
.settings { display: flex; flex-wrap: wrap; gap: 0.5rem 1.5rem; margin-bottom: 0.875rem; }
.settings label { display: flex; gap: 0.5rem; align-items: center; }
.settings select { width: auto; max-width: 13rem; }

/* A sheet is the box round a table. */
.sheet { padding: 0.25rem 1rem 0.5rem; border: 1px solid var(--hairline); border-radius: var(--radius); background: var(--sheet); }

/* A long name wraps, so that it doesn't push a table's other columns out of sight. */
.sheet th, .sheet th * { max-width: 14rem; overflow-wrap: break-word; white-space: normal; }
.sheet .name { display: block; width: max-content; max-width: min(18rem, 50vw); overflow-wrap: anywhere; white-space: normal; }

/* Charts, and the panels that hold them. */

.panels { display: grid; grid-template-columns: repeat(auto-fill, minmax(min(19rem, 100%), 1fr)); gap: 0.875rem; }

/* The charts in a row line up, however many lines their names take. */
.panel { display: grid; grid-row: span 3; grid-template: subgrid / minmax(0, 1fr); gap: 0; align-items: start; min-width: 0; padding: 0.75rem; border: 1px solid var(--hairline); border-radius: var(--radius); background: var(--sheet); }
.panel > header { display: flex; flex-wrap: wrap; gap: 0 0.5rem; align-items: baseline; justify-content: space-between; margin-bottom: 0.25rem; }
.panel h3 { font-size: 1.15rem; overflow-wrap: anywhere; }

.chart { display: block; width: 100%; overflow: visible; }
.chart .rule { stroke: var(--hairline); }
.chart .rule.zero { stroke: var(--muted-foreground); }
.chart .tick { fill: var(--muted-foreground); font-size: 11px; font-variant-numeric: tabular-nums; }
.chart .value-tick { dominant-baseline: middle; text-anchor: end; }
.chart .period-tick { text-anchor: middle; }

.curve { fill: none; stroke-linecap: round; stroke-linejoin: round; }
.curve.yours { stroke: var(--ink); stroke-width: 2.75; }
.curve.slower { stroke: var(--slower); stroke-dasharray: 1 4; stroke-width: 2; }
.curve.faster { stroke: var(--faster); stroke-dasharray: 6 5; stroke-width: 1.75; }
.band { fill: var(--ink); opacity: 0.1; }
.margin-edge { fill: none; stroke: var(--ink); stroke-linejoin: round; stroke-width: 0.9; }
.margin-bars { stroke: var(--ink); stroke-width: 0.9; opacity: 0.35; }
.skipped { fill: var(--muted-foreground); fill-opacity: 0.14; stroke: var(--foreground); stroke-dasharray: 3 2; stroke-width: 0.75; vector-effect: non-scaling-stroke; }
.crosshair { stroke: var(--muted-foreground); }
.point { fill: var(--ink); }
.pin { fill: var(--sheet); stroke: var(--ink); stroke-width: 2; }
.reversed-span { fill: var(--reverses); opacity: 0.3; }
.reversed-span.clear { opacity: 0.14; }

@media (prefers-reduced-motion: no-preference) {
  .curve, .margin-edge, .margin-bars { transition: d 0.35s ease; }
}

/* A verdict colors whatever shows it. Green is kept for what holds and is clear. */
[data-verdict="holds"] { --verdict: var(--muted-foreground); }
[data-verdict="holds"].clear { --verdict: var(--holds); }
[data-verdict="fragile"] { --verdict: var(--fragile); }
[data-verdict="reverses"] { --verdict: var(--reverses); }
