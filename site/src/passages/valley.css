polygon { fill: var(--tone); fill-opacity: 0.055; stroke: var(--tone); stroke-opacity: 0.45 }
text, .lowest { fill: var(--tone) }
text { font-size: 13px; font-weight: 700; text-anchor: middle; translate: 0 -5px }
.trail { fill: none; stroke: var(--tone); stroke-width: 2; stroke-linejoin: round }

.here { display: grid; grid-template-columns: 1fr 1fr; gap: 1rem; align-items: start }
.here svg { width: 100%; background: var(--paper); box-shadow: 0 0 0 1px var(--rule) }

@media (width < 36rem) {
  text { font-size: 22px }
}
