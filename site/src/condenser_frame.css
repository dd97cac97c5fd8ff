.facts { --gap: 1.5rem }
.terms { display: flex; flex-wrap: wrap; gap: 0.5rem 1.5rem; margin: 0 }
.terms dt { font-size: 0.8rem; font-weight: 400; color: var(--muted-foreground) }
.terms dd { margin: 0; font-weight: 600 }

.parts { display: flex; gap: 1.5rem; overflow-x: auto; border-block-end: 1px solid var(--border) }
.parts a { padding-block: 0.5rem; color: var(--muted-foreground); font-weight: 500; text-decoration: none }
.parts a:hover, .parts a[aria-current] { color: var(--foreground) }
.parts a[aria-current] { box-shadow: inset 0 -2px var(--primary) }

@media (max-width: 45rem) { .parts { gap: 1rem } }
@media print { .parts { display: none } }
