/* The layer only has the pointer during a drag. */
.layer { position: absolute; inset: 0; pointer-events: none; cursor: grabbing }

/* The button is larger than the ring that it shows, to give a finger room. */
.handle {
  position: absolute;
  display: grid;
  place-content: center;
  width: 2.25rem;
  height: 2.25rem;
  min-height: 0;
  padding: 0;
  border-radius: 2rem;
  background: none;
  margin: -1.125rem;
  transition: none;
  pointer-events: auto;
  touch-action: none;
  cursor: grab;
}

.handle::before {
  content: "";
  width: 1.4rem;
  height: 1.4rem;
  box-sizing: border-box;
  border: 1px solid color-mix(in srgb, var(--foreground) 35%, transparent);
  border-radius: 50%;
  transition: scale 120ms;
}

/* A dot's own middle lies over its neighbors' buttons. A transform on the button would undo that. */
.handle::after { content: ""; position: absolute; inset: 0.75rem; z-index: 1; border-radius: 50% }

.handle:hover::before, .held::before { scale: 1.25 }

.rod { margin: 0; translate: -50% -50% }
.rod::before { content: none }
.knob::before { border: 4px solid var(--tone); background: var(--paper); box-shadow: 0 2px 6px #0004 }

@media (prefers-reduced-motion: no-preference) {
  .beckoning::before { animation: beckon 1.8s ease-out infinite }
}

@keyframes beckon {
  from { outline: 0 solid color-mix(in srgb, var(--tone) 55%, transparent) }
  to { outline: 0.9rem solid transparent }
}
