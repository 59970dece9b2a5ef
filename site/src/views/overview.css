.shock-table .link { width: max-content; max-width: min(11rem, 30vw); overflow-wrap: anywhere; text-align: start; }
h3 { font-size: 1.15rem; }

.marks { display: inline-flex; gap: 3px; vertical-align: middle; }
.mark {
  display: inline-grid;
  width: 1.75rem;
  height: 1.75rem;
  place-items: center;
  border-radius: 5px;
  background: color-mix(in srgb, var(--verdict) 10%, transparent);
  color: var(--verdict);
  font-size: 0.8rem;
  font-weight: 700;
  cursor: default;
}
.mark[data-verdict="fragile"] { outline: 1.5px dashed var(--verdict); outline-offset: -1.5px; }
.mark[data-verdict="reverses"] { box-shadow: inset 0 0 0 1.5px var(--verdict); }
.mark[data-verdict="reverses"].clear { background: var(--verdict); color: var(--sheet); }

.key { display: flex; flex-wrap: wrap; gap: 0.4rem 1.25rem; align-items: center; margin: 0.6rem 0 1.5rem; color: var(--muted-foreground); font-size: 0.87rem; }
.key > span { display: flex; gap: 0.4rem; align-items: center; }
.key > .symbols { flex-basis: 100%; flex-wrap: wrap; gap: 0.2rem 1.25rem; }
.key button { margin-left: auto; }

.correlation { display: inline-flex; gap: 0.6rem; align-items: center; }
.bar { height: 0.5rem; border-radius: 0.25rem; background: var(--ink); opacity: 0.6; }
.some { color: var(--reverses); }
.clearly.some { font-weight: 700; }
