@import "stet/look";

@palette { color: #38b6e8; gray: cool; buttons: ink }

/* The page is always dark, as an oscilloscope is. These two colors are also in drawing/ink.stet. */
:root {
  --backdrop: rgb(7 12 22);
  --alarm: rgb(255 84 104);
  --background: light-dark(#eee, #0b111c);
  --card: light-dark(#eee, #121a28);
  --popover: light-dark(#eee, #182233);
  --muted: light-dark(#eee, #182233);
  --secondary: light-dark(#eee, #222e44);
  --accent: light-dark(#eee, #243047);
  --border: light-dark(#eee, #243047);
  --font-size: 14px;
  font-variant-numeric: tabular-nums;
}

.page, main, .column, .panel { display: flex; flex-direction: column; gap: 0.65rem; min-width: 0; }
.page { min-height: 100dvh; padding: 0.65rem 1rem 0.9rem; }
main { flex: 1; gap: 0.4rem; }
.workspace { display: grid; flex: 1; grid-template-columns: minmax(0, 1fr) clamp(22rem, 28vw, 28rem); gap: 0.65rem; }

h1, .panel :is(h2, p) { margin: 0; }
small { color: var(--muted-foreground); }
canvas { position: absolute; inset: 0; width: 100%; height: 100%; border-radius: 4px; }
dialog.roomy { width: min(42rem, 100vw - 1.5rem); max-width: none; }
.alarm { color: #ff8593; }

.panel {
  gap: 0.35rem;
  padding: 0.6rem 0.85rem;
  border: 1px solid var(--border);
  border-radius: 12px;
  background: var(--card);
}
.panel > header { display: flex; flex-wrap: wrap; align-items: center; gap: 0.3rem 0.8rem; min-height: 1.9rem; }
.panel h2 { font-size: 0.95rem; }
.panel :is(select, input:not([type])) { min-height: 1.9rem; padding-block: 0; font-size: 0.85rem; }
.panel label { display: flex; align-items: center; gap: 0.4rem; font-size: 0.85rem; font-weight: 400; white-space: nowrap; }
.panel > header > h2 { margin-inline-end: auto; }

@media (max-width: 62rem) {
  .workspace { grid-template-columns: minmax(0, 1fr); }
}

@media (max-width: 40rem) {
  .page { padding-inline: 0.5rem; }
}
