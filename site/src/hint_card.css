.by-ink { font-style: italic }

.marker { fill: none; stroke: var(--brass); stroke-width: 4.5; stroke-linecap: round }
.marker > circle { fill: #1c1114e8; stroke-width: 3; animation: beckon 1.4s ease-in-out infinite }
.held { stroke: var(--good); stroke-width: 3 }
.query { stroke: var(--bad) }
.pinned-cross { fill: var(--carpet); stroke: var(--paper); stroke-width: 1.8 }

@keyframes beckon { 50% { transform: scale(1.18) } }
