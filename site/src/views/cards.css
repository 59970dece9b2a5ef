.board { --card-gap: 0.5rem; }
h2 { font-size: 1.35rem; }
.hint { margin: 0.25rem 0 0.75rem; color: var(--muted-foreground); font-size: 0.87rem; }

.pole {
  display: flex;
  gap: 0.4rem;
  align-items: center;
  margin: 0.4rem 0;
  color: var(--muted-foreground);
  font-size: 0.75rem;
  font-weight: 600;
  letter-spacing: 0.12em;
  text-transform: uppercase;
}

.ladder { display: grid; grid-template-columns: minmax(0, 1fr) 2.6rem; }

/* Every card is as tall as the longest name needs, so the swaps stay still as the cards move. */
.cards { display: grid; grid-auto-rows: 1fr; gap: var(--card-gap); margin: 0; padding: 0; }
.cards > :global(li) {
  min-width: 0;
  min-height: 3.6rem;
  padding-block: 0.3rem;
  border: 1px solid var(--hairline);
  background: var(--sheet);
}
.cards > :global(li:has(.shocked)) { border-color: var(--ink); box-shadow: 0 0 0 1px var(--ink); }

.series-card { display: flex; flex: 1; gap: 0.6rem; align-items: center; min-width: 0; }
.place { color: var(--muted-foreground); font: 1.35rem var(--font-heading); }
.words { display: grid; flex: 1; min-width: 0; line-height: 1.15; }
.words strong { overflow-wrap: anywhere; }
.words small { color: var(--muted-foreground); }
.zap { flex: none; border-color: transparent; border-radius: 50%; background: none; box-shadow: none; color: var(--muted-foreground); }
.zap:hover { background: var(--paper); color: var(--ink); }
.zap[aria-pressed="true"] { background: var(--ink); color: var(--sheet); }

/* Each seam is a bracket from the middle of one card to the middle of the next. */
.seams { display: flex; flex-direction: column; margin-block: calc(var(--card-gap) / -2); }
.seams::before, .seams::after { flex: 1 0 0; content: ""; }
.seam { position: relative; display: grid; flex: 2 0 0; place-items: center end; }
.seam::before {
  position: absolute;
  inset: 0.35rem 1rem 0.35rem 0;
  border: 1px solid color-mix(in srgb, var(--muted-foreground) 45%, transparent);
  border-left: 0;
  border-radius: 0 0.75rem 0.75rem 0;
  content: "";
}
.seam button { position: relative; width: 2rem; height: 2rem; min-height: 0; border: 1px solid var(--hairline); border-radius: 50%; background: var(--sheet); }
.seam button:disabled { opacity: 1; }

/* The two swaps that matter to the chosen shock have the colors of their curves. */
.seam.slower { --swap: var(--slower); }
.seam.faster { --swap: var(--faster); }
.seam:is(.slower, .faster)::before { border-color: var(--swap); }
.seam:is(.slower, .faster) button { border: 2px solid var(--swap); color: var(--swap); }
.count {
  position: absolute;
  top: calc(50% - 1.55rem);
  right: -0.55rem;
  min-width: 1.15rem;
  border-radius: 1rem;
  background: var(--sheet);
  box-shadow: inset 0 0 0 1px var(--reverses);
  color: var(--reverses);
  font-size: 0.73rem;
  font-weight: 700;
  line-height: 1.15rem;
  text-align: center;
  pointer-events: none;
}
.count.clear { background: var(--reverses); color: var(--sheet); }
