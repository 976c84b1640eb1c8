line, rect, circle { vector-effect: non-scaling-stroke }

.dot { fill: var(--foreground); stroke: var(--paper); stroke-width: 1.5 }
.trend { stroke: var(--tone); stroke-width: 3 }
.trend.ghost { stroke-width: 1.75; stroke-dasharray: 6 5 }

/* The gaps let the least-squares line show through where the two agree. */
.trend.median { stroke-dasharray: 14 7 }

.miss { stroke: var(--tone); stroke-width: 2 }

.square {
  fill: var(--tone);
  fill-opacity: 0.17;
  stroke: var(--tone);
  stroke-opacity: 0.45;
}

.many { opacity: 0.4 }

@media (width < 36rem) {
  .dot { r: 8.5px }
}
