.fitted-rows { margin-bottom: 0.875rem; color: var(--muted-foreground); }
.fitted-rows b { color: var(--foreground); }
