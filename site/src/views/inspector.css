.line { display: flex; align-items: center; gap: 0.75rem; }
.line > button { flex: none; }
.inspector { display: flex; flex: 1; flex-wrap: wrap; align-items: center; gap: 0.3rem 0.75rem; min-height: 2.1rem; font-size: 0.85rem; }
input { width: 5.5rem; }
