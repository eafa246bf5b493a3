textarea { field-sizing: fixed; width: 100%; height: 9rem; font-family: ui-monospace, monospace; font-size: 0.85rem; }
.format { display: grid; grid-template-columns: repeat(auto-fit, minmax(9rem, 1fr)); gap: 0.75rem; }
