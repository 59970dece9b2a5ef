.curve.actual { stroke: var(--muted-foreground); stroke-width: 1.25; }
.curve.fitted { stroke: var(--ink); stroke-width: 1.75; }
.curve.ahead { stroke: var(--holds); stroke-width: 2.75; }
.future { fill: var(--holds); opacity: 0.08; }

.key { display: flex; flex-wrap: wrap; gap: 0.25rem 1.25rem; margin: 0 0 0.75rem; padding: 0; font-size: 0.87rem; list-style: none; }
.key :global(li) { gap: 0.4rem; }

.surprise { color: var(--muted-foreground); white-space: nowrap; }
dl { display: grid; grid-template-columns: repeat(3, minmax(0, 1fr)); gap: 0.3rem; margin: 0.3rem 0 0; }
dl > div { display: block; padding: 0.3rem 0.45rem; border-radius: 6px; background: var(--paper); }
dt { margin: 0; color: var(--muted-foreground); font-size: 0.78rem; font-weight: 400; }
dd { margin: 0; font-variant-numeric: tabular-nums; font-weight: 600; overflow-wrap: anywhere; }
