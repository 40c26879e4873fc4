.ribbon { fill: none; stroke-width: 40; stroke-linecap: round; stroke-linejoin: round }
.chain { stroke: var(--chain) }
.ring { stroke: var(--closed-ring) }
polygon.ring { fill: var(--closed-ring); fill-opacity: 0.28 }
