.chart {
  display: grid;
  grid-template: "up-title up-title" "up plot" ". across" ". across-title" / auto minmax(0, 1fr);
  gap: 0.35rem 0.5rem;
  font-size: 0.75rem;
  color: var(--muted-foreground);
  user-select: none;
}

.title { font-weight: 600; overflow-wrap: anywhere }
.title.up { grid-area: up-title; margin-bottom: 0.25rem }
.title.across { grid-area: across-title; text-align: right }

/* Each label's box has no size along its axis, so that it's centered on its grid line. */
.ticks { display: flex; justify-content: space-between; white-space: nowrap }
.ticks div { display: flex }
.ticks.up { grid-area: up; flex-direction: column-reverse }
.ticks.up div { height: 0; align-items: center; justify-content: end }
.ticks.across { grid-area: across }
.ticks.across div { width: 0; justify-content: center }

/* The end labels may reach a little way into the page's margins, and long ones are given room. */
.ticks.up { min-width: calc(var(--first-label) / 2 - 1.25rem) }
.chart { padding-right: calc(var(--last-label) / 2 - 0.75rem) }

.plot { grid-area: plot; position: relative }

.plot > svg {
  display: block;
  overflow: visible;
  width: 100%;
  background: var(--paper);
  box-shadow: 0 0 0 1px var(--rule), 0 12px 32px -18px #0005;
}

.grid { stroke: var(--rule); stroke-width: 0.75 }

.tag, .name {
  position: absolute;
  width: max-content;
  border-radius: 0.3rem;
  font-weight: 600;
  pointer-events: none;
}

.tag {
  margin-top: -1.1rem;
  padding: 0.1rem 0.45rem;
  background: var(--foreground);
  color: var(--background);
}

.tag.below { margin-top: 1.1rem; transform: translateY(100%) }

.name {
  max-width: calc(50% - 0.9rem);
  padding: 0 0.2rem;
  translate: 0.9rem -50%;
  background: color-mix(in srgb, var(--paper) 75%, transparent);
  color: var(--tone);
}

.name.leftward { translate: calc(-100% - 0.9rem) -50% }
