.inspecting { cursor: pointer }
.painting { cursor: crosshair; touch-action: none }
.selection { fill: none; stroke: var(--primary-text); stroke-width: 6; stroke-linecap: round; stroke-linejoin: round }
