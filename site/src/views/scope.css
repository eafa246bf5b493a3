.scope { --plot-height: 20rem; flex: 1; }
.buttons { --gap: 0; }
.highlight {
  fill: none;
  stroke: white;
  stroke-width: 2;
  stroke-linejoin: round;
  vector-effect: non-scaling-stroke;
}
