/* The rows share their columns, so that each chance is under its strategy's name. */
.pairs { display: grid; grid-template-columns: auto auto auto 1fr; gap: 3px 0.45rem }
.pair, button, .chances { display: grid; grid-column: 1 / -1; grid-template-columns: subgrid; align-items: center; justify-items: start }
.pair { border-radius: 0.5rem; background: var(--muted) }
button { padding: 0.25rem 0.5rem; border-radius: 0.5rem; font-size: inherit }
button:hover { background: var(--accent) }
button[aria-pressed="true"] { background: var(--selected); box-shadow: inset 0 0 0 2px var(--primary-text) }

b { margin-inline-start: auto; min-width: 1.6rem; border-radius: 0.3rem; text-align: center; color: var(--muted-foreground) }
.found { background: var(--highlight); box-shadow: inset 0 0 0 1.5px var(--highlight-edge); color: var(--foreground) }

.chances { padding: 0 0.5rem 0.2rem; font-variant-numeric: tabular-nums; white-space: nowrap }
.follower { display: inline-flex; align-items: baseline; gap: 0.35em; grid-area: 1 / 1; color: var(--strategy) }
.follower + .follower { grid-column: 3 }
.needed { grid-area: 1 / 3 / auto / -1; justify-self: end; font-size: 0.8rem }
