.advice {
  display: grid;
  grid-template-columns: repeat(auto-fit, minmax(min(22rem, 100%), 1fr));
  gap: 1.5rem 3rem;
  align-items: center;
  border-inline-start: 4px solid var(--primary);
}
.advice.is-short { border-inline-start-color: var(--over) }
.advice .stack { --gap: 0.5rem }
.advice h2 { font-size: 1.4rem; line-height: 1.25 }
.share { font-size: 0.85rem }

.bar { position: relative; display: flex; height: 0.75rem; margin-block: 0.3rem 0.8rem; background: var(--muted); print-color-adjust: exact }
.bar span { background: var(--mark) }
.bar .is-left_over { background: repeating-linear-gradient(135deg, var(--mark) 0 4px, transparent 4px 6px) }
.bar b { position: absolute; inset-block: -0.3rem; width: 2px; margin-inline-start: -1px; background: var(--foreground) }

dl { display: flex; flex-wrap: wrap; justify-content: space-between; gap: 0.5rem 0.75rem; margin: 0 }
dt { font-size: 0.8rem; font-weight: 400; color: var(--muted-foreground) }
dd { margin: 0; font-size: 1.25rem; font-weight: 600; font-variant-numeric: tabular-nums }

@media (max-width: 45rem) { dl { column-gap: 0.25rem } dt { font-size: 0.7rem } }
