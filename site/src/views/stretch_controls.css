.chooser, .tools { display: flex; flex-wrap: wrap; align-items: center; gap: 0.3rem 0.9rem; }
.tools { outline: none; }

/* The tabs wrap, so that all 24 are in sight on a phone, and are large enough for a finger. */
.chooser :global([role="tablist"]) { flex-wrap: wrap; gap: 2px; overflow: visible; border: 0; box-shadow: none; }
.chooser :global([role="tab"]) {
  justify-content: center;
  width: 1.85rem;
  height: 1.85rem;
  min-height: 0;
  margin: 0;
  padding: 0;
  border: 0;
  border-radius: 6px;
  background: var(--muted);
  box-shadow: none;
  font-size: 0.85rem;
}
.chooser :global([aria-selected="true"]) { background: var(--foreground); color: var(--background); }

form { display: flex; flex-direction: row; align-items: center; gap: 0.4rem; }
form button { align-self: center; }
input { width: 9.5rem; }
select { width: auto; }
.alert { padding: 0.35rem 0.65rem; font-size: 0.85rem; }
.report { display: grid; gap: 0.3rem; }
