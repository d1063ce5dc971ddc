dl { display: flex; justify-content: space-between; margin: 0 }
dt { font-size: 0.8rem; font-weight: 400; color: var(--muted-foreground) }
dd { margin: 0; font-size: 1.7rem; font-weight: 700; font-variant-numeric: tabular-nums }

.buttons { display: grid; grid-template-columns: 1fr 1fr; gap: 0.7rem 0.4rem }
.pad { grid-column: 1 / -1; display: grid; grid-template: ". up ." 2.9rem "left down right" 2.9rem / 1fr 1fr 1fr; gap: 0.3rem }
.pad button { width: 100%; height: 100% }
.go-up { grid-area: up }
.go-right { grid-area: right }
.go-down { grid-area: down }
.go-left { grid-area: left }

.next { fill: var(--primary-text); fill-opacity: 0.08; stroke: var(--primary-text); stroke-opacity: 0.35; stroke-width: 2; cursor: pointer }
.next:hover { fill-opacity: 0.18 }
.trail { fill: none; stroke: var(--foreground); stroke-width: 8; stroke-linecap: round; stroke-dasharray: 0 20; opacity: 0.4 }
.walker circle { fill: var(--foreground); stroke: var(--floor); stroke-width: 3 }
.walker path { fill: none; stroke: var(--floor); stroke-width: 3.5; stroke-linecap: round }

@media (prefers-reduced-motion: no-preference) {
  .walker { transition: transform 0.15s ease-out }
}
