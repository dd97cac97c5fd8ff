.log { display: grid; grid-template-columns: 13rem minmax(0, 1fr); gap: 2rem; align-items: start; margin-block-start: 2rem }
.days { display: flex; flex-direction: column; gap: 0.25rem }
.days a { display: grid; padding: 0.5rem 0.75rem; border-radius: var(--radius); color: inherit; text-decoration: none; white-space: nowrap }
.days a:hover, .days a[aria-current] { background: var(--muted) }
.days a[aria-current] { box-shadow: inset 3px 0 var(--primary) }
.days small { color: var(--muted-foreground) }

.gauge { display: inline-block; width: 10rem; height: 0.4rem; margin-inline-end: 0.75rem; background: var(--muted); vertical-align: middle }
.gauge span { display: block; height: 100%; background: var(--primary-text) }

@media (max-width: 45rem) {
  .log { grid-template-columns: minmax(0, 1fr); gap: 1rem }
  .days { flex-direction: row; overflow-x: auto }
}
