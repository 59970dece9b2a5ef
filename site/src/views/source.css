.source { display: grid; gap: 0.6rem; justify-items: start; margin-top: 0.75rem; padding-top: 0.875rem; border-top: 1px solid var(--hairline); }
p { color: var(--muted-foreground); font-size: 0.87rem; }
b { color: var(--foreground); }
