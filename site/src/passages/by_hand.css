figure { display: flex; align-items: end; gap: 1rem; margin: 0 }
svg { flex: none; width: 7rem; overflow: visible }
figcaption { font-size: 0.9rem; color: var(--muted-foreground) }

rect { fill: color-mix(in srgb, var(--tone) 28%, var(--paper)); stroke: var(--tone); stroke-width: 1.25 }
rect.ghost { fill: none; stroke-dasharray: 4 3 }
