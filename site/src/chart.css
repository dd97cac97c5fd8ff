.chart { width: 100%; height: auto; overflow: visible; font-size: 12px }
text { fill: var(--muted-foreground) }
.grid { stroke: var(--border) }
.day-line { stroke: var(--foreground); stroke-dasharray: 2 3 }
.day-label { fill: var(--foreground); font-weight: 600 }
.limit-line { stroke: var(--over); stroke-width: 1.5 }
.limit-label { fill: var(--over); font-weight: 600; paint-order: stroke; stroke: var(--background); stroke-width: 3 }

/* The drawing shrinks to fit a phone, and its text has to stay legible. */
@media (max-width: 45rem) { .chart { font-size: 16px } }
