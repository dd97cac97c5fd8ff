/* The padding keeps the zoom buttons off the tubes. */
svg { display: block; width: 100%; max-height: 32rem; padding-block-end: 2.75rem }
text { fill: var(--muted-foreground) }
line { stroke: var(--border); stroke-width: 5; stroke-linecap: round; stroke-dasharray: 0 10 }

/* These are the same shapes as the legend's. */
rect { fill: var(--mark); rx: 4px; transform-box: fill-box; transform-origin: center }
.is-can_wait rect { scale: 0.8 }
.is-plug_now rect { rx: 0; clip-path: polygon(50% 0, 100% 100%, 0 100%) fill-box; scale: 1.3 }
.is-left_over rect { rx: 0; rotate: 45deg; scale: 0.95 }
.is-borderline rect { rx: 0; clip-path: polygon(0 0, 100% 0, 50% 100%) fill-box; scale: 1.15 }
.is-approved rect, .is-plugged rect { rx: 1px }
.is-unknown rect { fill: var(--background); stroke: var(--mark); stroke-width: 2; scale: 0.8 }
a:hover rect { stroke: var(--foreground); stroke-width: 1.5 }

.legend { --gap: 0.25rem 1rem; font-size: 0.85rem }
