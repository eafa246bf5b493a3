.timeline { --plot-height: clamp(8.5rem, 17vh, 14rem); }
svg { position: absolute; inset: 0; width: 100%; height: 100%; }
path { fill: none; stroke-linecap: round; vector-effect: non-scaling-stroke; }
.limits { stroke: var(--ink); stroke-width: 1; }
.rungs { stroke: var(--alarm); stroke-width: 2; }
.inspected { stroke: white; stroke-width: 4; }
