/* site/stillness.css fixes this strip's height, which has to fit the longest caption. */
.lecturer { display: flex; align-items: center; gap: 14px }
.caption { flex: 1; line-height: 1.25 }
.caption p { margin: 0 }
.eyebrow { display: block; font-size: 0.72rem; letter-spacing: 0.12em; text-transform: uppercase; color: var(--brass) }
.setup { font-size: 1.25rem }
.outcome { color: var(--faded-paper); font-style: italic }
.outcome-explained { color: var(--good) }
.outcome-contradicted { color: var(--bad) }

.machine { flex: none; width: 80px; fill: none; stroke-linecap: round; stroke-linejoin: round }
.sectors { stroke: var(--brass); stroke-width: 9; stroke-dasharray: 1 1; stroke-linecap: butt }
.wood { stroke: #9a6238; stroke-width: 6 }
.jar { fill: #9ff0ff40; stroke: #9fd0d8; stroke-width: 1.5 }
.rod { stroke: var(--brass); stroke-width: 2.5 }
.knobs { stroke: var(--brass); stroke-width: 10 }
.arc { stroke: var(--spark); stroke-width: 2; opacity: 0 }
.turning .sectors { animation: turn 0.9s linear infinite }
.turning .arc { opacity: 1; animation: crackle 0.4s steps(2) infinite }

@keyframes turn { to { transform: rotate(1turn) } }
@keyframes crackle { to { opacity: 0.2 } }

.replay { flex: none; color: var(--spark); border-color: #3f8fa8; background: #0f3b4d }
.replay:hover { background: #14536c }

/* Here a caption may wrap. */
@media (max-width: 1199px) {
  .lecturer { font-size: 0.9rem }
  .setup { font-size: 1rem }
}

@media (max-width: 859px) {
  .machine { display: none }
}
