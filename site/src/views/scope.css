.scope { --plot-height: 19rem; flex: 1; }
.shown { display: flex; flex: 1; flex-direction: column; padding: 0; }
.buttons { --gap: 0; }

polyline { fill: none; stroke: white; stroke-width: 2; stroke-linejoin: round; vector-effect: non-scaling-stroke; }
.proposed { stroke: var(--alarm); stroke-dasharray: 5 4; }
