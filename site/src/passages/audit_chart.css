.fan line { stroke: var(--tone); stroke-opacity: 0.35; vector-effect: non-scaling-stroke }
.left-out { fill: var(--paper); stroke: var(--tone); stroke-width: 2.5; stroke-dasharray: 3.5 2.8 }
.leader { fill: var(--tone); stroke: var(--paper); stroke-width: 1.5; vector-effect: non-scaling-stroke }

@media (width < 36rem) {
  .leader { r: 12px }
}
