.figure { stroke: #1a1012; stroke-width: 1.8; stroke-linejoin: round; stroke-linecap: round }
.shadow { fill: #0005; stroke: none }
.cloth { fill: currentColor }
.linen { fill: #fffaf0; stroke-width: 1.2 }
.soot { fill: #33262b }
.felt { fill: #4d4352 }
.tweed { fill: #8a6240 }
.bare { stroke: none }
.whiskers { stroke-width: 1 }
.seam { fill: none; stroke-width: 1.4 }
.pupils { stroke-width: 4 }
.blush { stroke: #e0554655; stroke-width: 6 }
.tassel { fill: none; stroke: var(--brass); stroke-width: 2.5 }

.arm > * { transition: d 0.2s, cx 0.2s, cy 0.2s }
.outline { fill: none; stroke-width: 11 }
.sleeve { fill: none; stroke: currentColor; stroke-width: 7.5 }

.hat { transition: transform 0.2s }
.startled .hat { transform: translate(3px, -10px) rotate(-12deg) }
.startled .body { animation: jump 0.5s ease-out }
.startled .hat { animation: pop 0.6s ease-out }

@keyframes jump {
  30% { transform: translateY(-15px) scale(0.95, 1.08) }
  70% { transform: translateY(2px) scale(1.06, 0.95) }
}

@keyframes pop {
  40% { transform: translate(-6px, -30px) rotate(20deg) }
}
