.ribbon { fill: none; stroke-width: 40; stroke-linecap: round; stroke-linejoin: round }
.chain { stroke: var(--chain) }
.ring { stroke: var(--closed-ring) }
polygon.ring { fill: var(--closed-ring); fill-opacity: 0.28 }

/* Pencil is hatched, in paler shades that stand out from the carpet. */
.pencil { stroke-dasharray: 4 6; stroke-linecap: butt }
.pencil.chain { stroke: #f0a9bd }
.pencil.ring { stroke: #f3d58c }
