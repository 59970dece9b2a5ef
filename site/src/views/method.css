/* The five are all side by side or all one under another, since any other way strands some. */
.method {
  display: grid;
  gap: 1.25rem 2rem;
  margin-top: 2.5rem;
  padding-top: 1.25rem;
  border-top: 1px solid var(--hairline);
}
@media (40rem <= width < 70rem) {
  section { display: grid; grid-template-columns: 7rem minmax(0, 1fr); align-items: baseline; }
}
@media (width >= 70rem) {
  .method { grid-auto-columns: minmax(0, 1fr); grid-auto-flow: column; }
}
h2 { margin-bottom: 0.25rem; color: var(--ink); font-size: 1.15rem; }
p { color: var(--muted-foreground); font-size: 0.9rem; }
