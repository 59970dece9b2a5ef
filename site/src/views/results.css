.skipping { margin-bottom: 0.75rem; padding: 0.4rem 0.75rem; border: 1px dashed var(--muted-foreground); border-radius: 6px; overflow-wrap: anywhere; }
