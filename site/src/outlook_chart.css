polygon { fill: var(--primary-text); opacity: 0.1 }
.needed { fill: none; stroke: var(--primary-text); stroke-width: 2; stroke-linejoin: round }
