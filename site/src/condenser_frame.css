.parts { display: flex; gap: 1.5rem; overflow-x: auto; border-block-end: 1px solid var(--border) }
.parts a { padding-block: 0.5rem; color: var(--muted-foreground); font-weight: 500; text-decoration: none }
.parts a:hover, .parts a[aria-current] { color: var(--foreground) }
.parts a[aria-current] { box-shadow: inset 0 -2px var(--primary) }

@media (max-width: 45rem) { .parts { gap: 1rem } }
@media print { .parts { display: none } }
