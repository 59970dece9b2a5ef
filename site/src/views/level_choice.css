.level { display: flex; gap: 0.5rem; align-items: center; margin: 0 0 0 0.5rem; white-space: nowrap; }
select { width: auto; }
