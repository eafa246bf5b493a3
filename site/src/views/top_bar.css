header { display: flex; flex-wrap: wrap; align-items: center; gap: 0.4rem; }
h1 { display: flex; align-items: center; gap: 0.5rem; margin-inline-end: 1rem; font-size: 1.15rem; }
h1 svg { width: 2rem; fill: none; stroke: var(--primary-text); stroke-width: 2; stroke-linecap: round; }
.title { max-width: 12rem; overflow: hidden; text-overflow: ellipsis; white-space: nowrap; }
.choice { display: grid; padding-block: 0.2rem; }

/* On a phone the buttons show just their icons, and keep their words for screen readers. */
@media (max-width: 40rem) {
  header { gap: 0.4rem 0; }
  h1 { flex-basis: 100%; }
  header > button { width: 2.2rem; min-width: 0; padding-inline: 0; }
  .title { max-width: 4.8rem; }
  .choice .title { max-width: 12rem; }
  .words { position: absolute; width: 1px; overflow: hidden; clip-path: inset(50%); }
}
