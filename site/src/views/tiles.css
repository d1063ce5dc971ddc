.grout { fill: var(--grout) }
.floor { fill: var(--floor) }
.wall { fill: var(--wall) }
.ice { fill: var(--ice) }
.glint { stroke: var(--glint); stroke-width: 4; stroke-linecap: round }

text { font-size: 23px; font-weight: 700; text-anchor: middle; dominant-baseline: central; fill: white }
.letter { font-size: 11px; opacity: 0.9 }
.reward circle { fill: var(--reward) }
.penalty path { fill: var(--penalty); stroke: var(--penalty); stroke-width: 3; stroke-linejoin: round }
.collected { opacity: 0.2 }
.start circle { fill: var(--floor); stroke: var(--foreground); stroke-width: 4 }
.start text { fill: var(--foreground) }
