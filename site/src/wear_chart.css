.too-thin { fill: var(--over); opacity: 0.08 }
.measured, .projected { fill: none; stroke: var(--primary-text); stroke-width: 2 }
.projected { stroke-dasharray: 6 5 }
.projected-end { fill: var(--background); stroke: var(--primary-text); stroke-width: 2 }
.reading { fill: var(--primary-text) }
.margin { stroke: var(--primary-text); stroke-width: 10; opacity: 0.4 }
.margin-label { fill: var(--primary-text); font-weight: 600; paint-order: stroke; stroke: var(--background); stroke-width: 3 }
