header { display: flex; flex-wrap: wrap; align-items: center; gap: 0.4rem; }
h1 { display: flex; align-items: center; gap: 0.5rem; margin-inline-end: 1rem; font-size: 1.15rem; }
h1 svg { width: 2rem; fill: none; stroke: var(--primary-text); stroke-width: 2; stroke-linecap: round; }
.title { max-width: 12rem; overflow: hidden; text-overflow: ellipsis; white-space: nowrap; }
.choice { display: grid; padding-block: 0.2rem; }
