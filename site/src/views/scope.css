.scope { --plot-height: 20rem; flex: 1; }
.scope header label { display: flex; align-items: center; gap: 0.4rem; font-size: 0.85rem; font-weight: 400; }
.buttons { --gap: 0; }
.highlight {
  fill: none;
  stroke: white;
  stroke-width: 2;
  stroke-linejoin: round;
  vector-effect: non-scaling-stroke;
}
