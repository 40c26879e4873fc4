.dial { --tone: var(--brass); text-anchor: middle }
.met { --tone: var(--good) }
.over { --tone: var(--bad) }
.quiet { --tone: var(--paper); opacity: 0.45 }

.divider { stroke: #ffffff1f; stroke-width: 2 }
.face { fill: var(--paper); stroke: var(--tone); stroke-width: 6; transition: stroke 0.2s }
.seen { font-size: 40px; font-weight: bold; fill: var(--ink); font-variant-numeric: lining-nums }
.legend { font-size: 12px; font-style: italic; fill: var(--ink) }
.yours { font-size: 20px; fill: var(--tone) }
.marked { font-weight: bold }
