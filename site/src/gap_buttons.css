/* Sizes and positions are in the stage's units, which --width and --height turn into percentages. */
.gap {
  --across: 68;
  --down: 50;
  position: absolute;
  left: calc(var(--x) / var(--width) * 100%);
  top: calc(var(--y) / var(--height) * 100%);
  width: calc(var(--across) / var(--width) * 100%);
  height: calc(var(--down) / var(--height) * 100%);
  min-width: 0;
  min-height: 0;
  padding: 0;
  translate: -50% -50%;
  border-radius: 40%;
  background: none;
  cursor: pointer;
  touch-action: manipulation;
}

.sideways { --across: 54; --down: 76 }
.gap:focus-visible { outline: 3px solid var(--paper); outline-offset: -3px }

@media (hover: hover) {
  .gap:hover { background: #ffffff26 }
}
