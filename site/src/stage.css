.scene { display: block; width: 100%; background: var(--carpet) }
.runner { fill: var(--runner) }

.ribbon { stroke-width: 40; stroke-linecap: round; stroke-linejoin: round }
.chain { fill: none; stroke: var(--chain) }
.ring { fill: var(--closed-ring); fill-opacity: 0.28; stroke: var(--closed-ring) }
