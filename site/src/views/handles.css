/* The element is larger than the dot that it shows, so that it's easy to catch. */
.handle {
  position: absolute;
  display: grid;
  place-items: center;
  width: 26px;
  height: 26px;
  margin: -13px;
  border-radius: 50%;
  outline-offset: -2px;
  cursor: ns-resize;
  touch-action: none;
  user-select: none;
}

/* The dots lie above every handle's margin, so the dot that's pressed is the one that's caught. */
.handle::before {
  content: "";
  z-index: 1;
  width: 11px;
  height: 11px;
  border: 2px solid white;
  border-radius: 50%;
  background: var(--backdrop);
  transition: scale 0.1s;
}
.handle:hover::before, .current::before { scale: 1.3; background: white; }

.suggested::before { background: var(--alarm); }

@media (prefers-reduced-motion: no-preference) {
  .suggested::before { animation: beckon 1.6s ease-out 6; }
}

@keyframes beckon {
  from { box-shadow: 0 0 0 0 var(--alarm); }
  to { box-shadow: 0 0 0 12px transparent; }
}
