.data-bar { display: flex; flex-wrap: wrap; gap: 0.5rem; align-items: center; }
select { width: auto; }
