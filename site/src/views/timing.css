.timing { --plot-height: 8.5rem; flex: 1; max-height: 26rem; }
.leftovers { flex: 1; }
.finding { display: flex; flex-wrap: wrap; align-items: center; justify-content: space-between; gap: 0.3rem; }
.finding strong { font-size: 1.35rem; }

.refractory { position: absolute; inset: 0 auto 0 0; background: color-mix(in srgb, var(--alarm) 16%, transparent); }
.bars { position: absolute; inset: 0; display: flex; }
.bars div { display: flex; flex: 1; align-items: end; }
.bars span { flex: 1; margin-right: 1px; background: var(--ink); opacity: 0.7; }
.bars .suspicious span { background: var(--alarm); opacity: 1; }

.chance { position: absolute; right: 0; border-top: 1px dashed white; pointer-events: none; }
/* The word stays inside the plot, however short the line is. Its plate dims the bars behind it,
   but doesn't hide where they end. */
.chance span {
  position: absolute;
  bottom: 2px;
  left: min(2px, 100% - 4.6em);
  padding: 0 0.3em;
  border-radius: 3px;
  background: color-mix(in srgb, var(--backdrop) 80%, transparent);
  font-size: 0.7rem;
  line-height: 1.25;
}
