.backdrop { border-radius: inherit; -webkit-tap-highlight-color: transparent }
.scene { display: block; width: 100%; background: var(--carpet); border-radius: inherit; touch-action: none }
.solved .scene { touch-action: auto }
.runner { fill: var(--runner) }

.open-gap { fill: #ffffff12; stroke: var(--paper); stroke-width: 2; stroke-dasharray: 3.5 3.57; opacity: 0.65 }
.cross { stroke: #a9c4c0; stroke-width: 3.5; stroke-linecap: round }
.cross.pencil { fill: none; stroke: var(--paper); stroke-width: 1.8 }

.guest { transition: opacity 0.3s }
.absent { opacity: 0.25; filter: grayscale(1) }
.halo { opacity: 0; transition: opacity 0.25s }
.lit { opacity: 1 }

.spark { fill: #fffbd0; stroke: var(--spark); stroke-width: 2; animation: flash 0.4s ease-out both }

@keyframes flash {
  from { transform: scale(0.2) }
  35% { transform: scale(1.25) rotate(20deg); opacity: 1 }
  to { transform: scale(0.9) rotate(35deg); opacity: 0 }
}

.name {
  font-size: 17px;
  font-weight: bold;
  text-anchor: middle;
  fill: var(--paper);
  stroke: var(--night);
  stroke-width: 5;
  stroke-linejoin: round;
  paint-order: stroke;
}

.stage-room { display: grid; place-items: center }

.stage {
  position: relative;
  width: 100%;
  border-radius: 14px;
  box-shadow: 0 0 0 2px var(--dull-brass), 0 14px 40px #0009;
  user-select: none;
}

.solved { box-shadow: 0 0 0 3px var(--brass), 0 0 44px #e6b45066; transition: box-shadow 0.8s }
.solved .cheer { animation: cheer 0.7s ease-in-out calc(var(--order) * 70ms) 3 }

@keyframes cheer { 30% { transform: translateY(-16px) } 60% { transform: none } }

/* On a wide screen the stage is as large as it can be without scrolling. */
@media (min-width: 860px) {
  .stage-room { container-type: size; flex: 1; min-height: 300px }
  .stage { width: min(100cqw, 100cqh * var(--width) / var(--height), var(--width) * 1.5px) }
}

/* A clear button over the stage. Its place and size are in the stage's units, which the stage's
   --width and --height turn into percentages. gap_buttons.css and guest_buttons.css give it --across,
   --down and --rounding. */
.stage :global(.hotspot) {
  position: absolute;
  left: calc(var(--x) / var(--width) * 100%);
  top: calc(var(--y) / var(--height) * 100%);
  width: calc(var(--across) / var(--width) * 100%);
  height: calc(var(--down) / var(--height) * 100%);
  min-width: 0;
  min-height: 0;
  padding: 0;
  translate: -50% -50%;
  border-radius: var(--rounding);
  background: none;
  cursor: pointer;
  touch-action: manipulation;
}

.stage :global(.hotspot:focus-visible) { outline: 3px solid var(--paper); outline-offset: -3px }

@media (hover: hover) {
  .stage :global(.hotspot:hover) { background: #ffffff26 }
}

/* The names beside a gap show only while the keyboard is on it. */
.stage:not(:has(:global(.hotspot:focus-visible))) .in-focus { visibility: hidden }
