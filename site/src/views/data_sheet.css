.settings { display: flex; flex-wrap: wrap; gap: 0.5rem 1.5rem; margin-bottom: 0.875rem; }
.settings label { display: flex; gap: 0.5rem; align-items: center; }
select { width: auto; max-width: 13rem; }
.fitted-rows { margin-bottom: 0.875rem; color: var(--muted-foreground); }
.fitted-rows b { color: var(--foreground); }

.sparkline { display: block; width: clamp(10rem, 30vw, 28rem); max-width: 100%; height: 2.5rem; overflow: visible; }
.sparkline .values { fill: none; stroke: var(--ink); stroke-linejoin: round; stroke-width: 1.25; vector-effect: non-scaling-stroke; }
.sparkline.unused { opacity: 0.25; }

.badge.skipped-row { margin-inline: 0.4rem 0; }
.sheet :global(tr:has(.skipped-row)) { --row-background: var(--paper); }

details { margin-top: 1rem; }
