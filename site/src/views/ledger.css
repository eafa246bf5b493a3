.ledger { display: grid; gap: 0.35rem; }
.tiles { display: flex; flex-wrap: wrap; gap: 0.5rem; }
.gap { margin-inline: auto -0.5rem; }
.add { height: auto; border: 1px dashed var(--input); border-radius: 10px; }

.tile {
  position: relative;
  display: grid;
  grid-template-columns: auto 1fr;
  align-items: baseline;
  gap: 0 0.5rem;
  flex: 1 0 8rem;
  min-width: 0;
  max-width: 11.5rem;
  padding: 0.4rem 0.6rem;
  white-space: nowrap;
  border: 1px solid var(--border);
  border-radius: 10px;
  background: var(--card);
  line-height: 1.3;
  text-align: start;
}
.tile:hover { border-color: color-mix(in srgb, var(--ink) 50%, transparent); }
.tile[aria-pressed="true"] {
  border-color: var(--ink);
  background: color-mix(in srgb, var(--ink) 12%, var(--card));
}
.name { grid-column: 1 / -1; color: var(--ink); font-size: 0.8rem; font-weight: 600; }
.tile small { overflow: hidden; text-overflow: ellipsis; }
.tile strong { font-size: 1.15rem; }
.shape { --band-opacity: 0.5; --band-width: 1; position: absolute; inset: 0.3rem 0.5rem auto auto; width: 24%; height: 1.6rem; }

.total { display: flex; align-items: center; gap: 0.75rem; }
.shares { display: flex; flex: 1; height: 6px; overflow: hidden; border-radius: 3px; }
.shares span { background: var(--ink); }

@media (max-width: 40rem) {
  .tiles { display: grid; grid-template-columns: 1fr 1fr; }
  .tile { max-width: none; }
  .gap { display: none; }
}
