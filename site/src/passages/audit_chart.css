.fan line { stroke: var(--tone); stroke-opacity: 0.35; vector-effect: non-scaling-stroke }
.left-out { fill: var(--paper); stroke: var(--tone); stroke-width: 2.5; stroke-dasharray: 3.5 2.8 }
