.legend { display: grid; grid-row: span 3; gap: 0.5rem; align-content: start; min-width: 0; padding: 0.75rem; font-size: 0.87rem; line-height: 1.35; overflow-wrap: anywhere; }
h3 { font-size: 1.15rem; }
p, dd { margin: 0; color: var(--muted-foreground); }
ul { display: grid; gap: 0.2rem; margin: 0; padding: 0; list-style: none; }
li { display: flex; gap: 0.6rem; align-items: center; margin: 0; }
svg { flex: none; width: 32px; height: 14px; }
.terms { display: grid; grid-column: 1 / -1; grid-template-columns: repeat(auto-fit, minmax(min(22rem, 100%), 1fr)); gap: 0.75rem 2rem; align-items: start; padding-inline: 0.75rem; font-size: 0.87rem; line-height: 1.35; }
dl { display: grid; grid-template-columns: auto 1fr; gap: 0.15rem 0.6rem; align-items: baseline; margin: 0; }
dt { margin: 0; color: var(--verdict, var(--muted-foreground)); font-size: 0.7rem; font-weight: 700; letter-spacing: 0.06em; text-transform: uppercase; white-space: nowrap; }
.share { stroke: var(--muted-foreground); stroke-linecap: round; stroke-width: 3; }
