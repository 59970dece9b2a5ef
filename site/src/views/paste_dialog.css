.paste { width: 44rem; max-width: calc(100vw - 1.5rem); }
form { display: grid; gap: 0.75rem; grid-template-columns: minmax(0, 1fr); max-width: none; }
textarea { width: 100%; max-width: none; height: 15rem; field-sizing: fixed; font: 0.87rem/1.4 ui-monospace, monospace; white-space: pre; }
.report { min-height: 3rem; overflow-wrap: anywhere; }
.summary { font-weight: 600; }
footer { display: flex; flex-wrap: wrap; gap: 0.5rem; margin: 0; }
.open { margin-right: auto; }
