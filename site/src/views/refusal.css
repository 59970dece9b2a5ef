.refusal {
  display: grid;
  gap: 0.75rem;
  justify-items: center;
  padding: 4rem 1.5rem;
  border: 1px dashed var(--muted-foreground);
  border-radius: var(--radius);
  text-align: center;
}
.refusal > :global(svg) { width: 2.5rem; height: 2.5rem; color: var(--reverses); }
h2 { font-size: 1.6rem; overflow-wrap: anywhere; }
p { max-width: 36rem; }
.remedy { font-weight: 600; }
.fixes { display: flex; flex-wrap: wrap; gap: 0.5rem; justify-content: center; }
.fixes button { max-width: 100%; overflow-wrap: anywhere; white-space: normal; }

.caution { max-width: none; margin-bottom: 0.75rem; padding: 0.4rem 0.75rem; border-radius: 6px; background: color-mix(in srgb, var(--fragile) 12%, transparent); color: var(--fragile); }
