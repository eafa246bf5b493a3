/* drawing/axis.stet counts on this much padding at each side, for the labels at the ends. */
.plot {
  --gutter: max(3.2rem, 0.95rem + var(--up-digits) * 0.45rem);
  display: grid;
  flex: 1;
  min-height: var(--plot-height);
  padding: 0.5rem 0.5rem 1.4rem var(--gutter);
}
.area { position: relative; background: var(--backdrop); border-radius: 4px; }
.inked { display: contents; }

.axes {
  position: absolute;
  inset: 0;
  color: var(--muted-foreground);
  font-size: 0.7rem;
  line-height: 1;
  white-space: nowrap;
  pointer-events: none;
  user-select: none;
}
.axes span { position: absolute; }
.up { inset-inline: 0; border-top: 1px solid rgb(160 190 255 / 0.08); }
.up span { right: calc(100% + 0.5rem); translate: 0 -50%; }
.across { top: calc(100% + 0.5rem); translate: -50% 0; }
.unit { top: 50%; left: calc(0.1rem - var(--gutter)); translate: -50% -50%; rotate: -90deg; }
.digit { width: 1ch; }

svg { position: absolute; inset: 0; width: 100%; height: 100%; pointer-events: none; }
.band polygon { fill: currentColor; opacity: var(--band-opacity, 0.06); }
.band polyline {
  fill: none;
  stroke: color-mix(in srgb, currentColor 65%, white);
  stroke-width: var(--band-width, 2);
  stroke-linejoin: round;
  vector-effect: non-scaling-stroke;
}
.band.faint polygon { opacity: 0; }
.band.faint polyline { stroke: currentColor; stroke-width: 1; opacity: 0.5; }
