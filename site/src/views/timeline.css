.timeline { --plot-height: clamp(14rem, 24vh, 22rem); }
svg { position: absolute; inset: 0; width: 100%; height: 100%; }
path { fill: none; stroke-linecap: round; vector-effect: non-scaling-stroke; }
.moments { position: absolute; inset: 0; cursor: crosshair; }
.chosen { fill: rgb(160 190 255 / 0.14); stroke: white; stroke-width: 1; }
.cuts { stroke: rgb(160 190 255 / 0.45); stroke-width: 1; }
.planned { stroke: white; stroke-width: 1; stroke-dasharray: 4 4; }
.limits { stroke: color-mix(in srgb, var(--ink) 65%, white); stroke-width: 1.5; }
.rungs { stroke: var(--alarm); stroke-width: 2; }
.inspected { stroke: white; stroke-width: 4; }
