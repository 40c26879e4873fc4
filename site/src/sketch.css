.sketch { display: block; width: 100% }
.rule { stroke: #2a1c1a40 }
.lines { stroke: #8a6f55; stroke-width: 2.2; stroke-linecap: round }
.pencil { stroke: #4a4644; stroke-width: 5; stroke-dasharray: 1 1.5 }
.calm { fill: #8a6f55 }
.reached { fill: #0f6f96 }
text { font-size: 15px; font-weight: bold; text-anchor: middle; fill: var(--ink); font-variant-numeric: lining-nums }
.zero { font-weight: normal; fill: #85745c }

/* A forced theme replaces the paper behind a sketch, but leaves an SVG's own colors alone. */
@media (forced-colors: active) {
  text, .zero { fill: currentColor }
  .pencil { stroke: currentColor }
}
