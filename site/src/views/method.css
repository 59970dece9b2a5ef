.method {
  display: grid;
  grid-template-columns: repeat(auto-fit, minmax(min(15rem, 100%), 1fr));
  gap: 1.25rem 2rem;
  margin-top: 2.5rem;
  padding-top: 1.25rem;
  border-top: 1px solid var(--hairline);
}
h2 { margin-bottom: 0.25rem; color: var(--ink); font-size: 1.15rem; }
p { color: var(--muted-foreground); font-size: 0.9rem; }
