select { width: auto; max-width: 13rem; }

.sparkline { display: block; width: clamp(10rem, 30vw, 28rem); max-width: 100%; height: 2.5rem; overflow: visible; }
.sparkline .values { fill: none; stroke: var(--ink); stroke-linejoin: round; stroke-width: 1.25; vector-effect: non-scaling-stroke; }
.sparkline.unused { opacity: 0.25; }

.badge.skipped-row { margin-inline: 0.4rem 0; }
.sheet :global(tr:has(.skipped-row)) { --row-background: var(--paper); }

details { margin-top: 1rem; }
