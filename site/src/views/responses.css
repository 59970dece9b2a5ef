.headline {
  display: flex;
  flex-wrap: wrap;
  gap: 0.5rem 1.5rem;
  align-items: center;
  justify-content: space-between;
  margin-bottom: 0.875rem;
  padding-left: 0.875rem;
  border-left: 4px solid var(--verdict);
}
.headline[data-verdict="reverses"]:not(.clear) { border-left-style: double; }
.headline > div { flex: 1 1 24rem; min-width: 0; overflow-wrap: anywhere; }
.headline h2 { margin: 0.1rem 0; font-size: clamp(1.25rem, 2.2vw, 1.6rem); }
.eyebrow { color: var(--muted-foreground); }

.conclusions { display: grid; grid-template-columns: repeat(3, minmax(0, 1fr)); gap: 0.3rem; margin: 0.3rem 0 0; padding: 0; list-style: none; }
.conclusions li { display: flex; flex-direction: column; margin: 0; padding: 0.3rem 0.45rem; border-radius: 6px; background: var(--paper); font-size: 0.87rem; line-height: 1.35; }
.span { color: var(--muted-foreground); font-size: 0.78rem; }
.reading, .margin { font-variant-numeric: tabular-nums; overflow-wrap: anywhere; }
.standing { margin-bottom: 0.2rem; color: var(--muted-foreground); font-size: 0.78rem; }
.clarity { color: var(--verdict); font-size: 0.78rem; line-height: 1.1; }
.verdict { color: var(--verdict); font-size: 0.7rem; font-weight: 700; letter-spacing: 0.06em; text-transform: uppercase; }
.conclusions li > :nth-last-child(2) { margin-bottom: 0.2rem; }
.agreement { height: 3px; margin: auto 0 0.15rem; border-radius: 2px; background: color-mix(in srgb, currentColor 20%, transparent); color: var(--muted-foreground); }
.agreement span { display: block; height: 100%; border-radius: inherit; background: currentColor; }

.conclusions li[data-verdict="reverses"] { box-shadow: inset 0 0 0 1px var(--reverses); }
.conclusions li[data-verdict="reverses"].clear { background: var(--reverses); color: var(--sheet); }
.conclusions li[data-verdict="reverses"].clear span { color: inherit; }

/* Room is kept for the readout beside the name, or else under it, so that pointing moves nothing. */
.panel > header { position: relative; }
.panel > header::after { flex: 1 0 10rem; align-self: end; height: 1.55rem; content: ""; }
.readout { position: absolute; right: 0; bottom: -0.25rem; display: grid; grid-auto-flow: column; grid-template-rows: auto auto; gap: 0 0.6rem; justify-items: end; background: var(--sheet); font-size: 0.78rem; line-height: 1.15; font-variant-numeric: tabular-nums; white-space: nowrap; }
.readout .slower { color: var(--slower); }
.readout .faster { color: var(--faster); }
