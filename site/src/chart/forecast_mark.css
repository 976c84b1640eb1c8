.forecast { fill: var(--tone); stroke: var(--paper); stroke-width: 1.5; vector-effect: non-scaling-stroke }

@media (width < 36rem) {
  .forecast { scale: 1.6 }
}
