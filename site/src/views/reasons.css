.verdict { padding: 0.35rem 0.6rem; border-radius: 0.5rem; background: var(--muted) }
.separates { background: var(--highlight); font-weight: 600 }
.worth { padding: 0.1rem 0.25rem; border-radius: 0.3rem; color: var(--muted-foreground); font-variant-numeric: tabular-nums }
mark.worth { background: color-mix(in srgb, var(--strategy) 12%, transparent); box-shadow: inset 0 0 0 1.5px var(--strategy); color: var(--foreground); font-weight: 600 }
.tie { color: var(--muted-foreground); font-style: italic }
