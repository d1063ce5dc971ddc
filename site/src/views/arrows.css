.head { fill: none; stroke: var(--strategy); stroke-width: 4.5; stroke-linejoin: round; stroke-linecap: round }
.solid { fill: var(--strategy); stroke-width: 2.5 }
.hollow { stroke-width: 3 }
.quiet { opacity: 0.7 }
.quiet .head { transform: translateY(-3px) scale(0.68) }

.swatch { width: 1em; height: 1em; flex: none; align-self: center }
.name { display: inline-flex; align-items: baseline; gap: 0.35em; white-space: nowrap }

.highlight { fill: var(--highlight); stroke: var(--highlight-edge); stroke-width: 5 }
.detour { fill-opacity: 0.4; stroke-width: 3; stroke-dasharray: 9 7 }
.see-through { fill: none }
.hatch { stroke: var(--grout); stroke-width: 3 }
.out-of-reach { fill: url(#hatching) }
.depends { fill: var(--foreground) }

.moves-left rect { fill: var(--highlight-edge) }
.moves-left text { font-size: 19px; font-weight: 700; fill: black; text-anchor: middle; dominant-baseline: central }
