.suggestions { flex: 1; outline: none; }
ol { display: grid; gap: 0.4rem; margin: 0; padding: 0; list-style: none; }
ul { display: grid; gap: 0.4rem; margin: 0.3rem 0 0; padding-inline-start: 1.1rem; color: var(--muted-foreground); }
.waiting { opacity: 0.45; }

ol li {
  display: grid;
  grid-template-columns: 1fr auto;
  align-items: center;
  gap: 0.1rem 0.5rem;
  margin: 0;
  padding: 0.55rem 0.65rem;
  border: 1px solid var(--border);
  border-radius: 8px;
  background: var(--background);
}
ol li:hover, ol li:has(:focus-visible) { border-color: var(--alarm); }
li :is(.muted, small) { grid-column: 1 / -1; font-size: 0.82rem; }
.voltage { white-space: nowrap; }
li button { grid-area: 2 / 2; }
