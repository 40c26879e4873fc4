/* This is positioned so that the stage's shadow falls behind it. */
.suppositions { position: relative }
.letters { display: grid; grid-template-columns: auto repeat(6, minmax(0, 1fr)); gap: 4px; height: 40px }
.endings { display: flex; gap: 4px; margin-top: 6px }

button { min-width: 0; min-height: 34px; padding: 0 8px; font-size: 0.85rem }
#suppose, .endings button { gap: 5px; border: 1px solid var(--dull-brass); color: var(--paper); background: var(--shade) }
#suppose { height: 100% }
.endings button { flex: auto }
.endings .inviting { color: var(--ink); background: var(--good) }
.invitation { margin: 6px 0 0; font-style: italic; text-align: center; color: var(--good) }

.free-letter { border: 1px dashed #85652f80; border-radius: 5px }

.letter {
  display: grid;
  place-content: center;
  padding: 0;
  border-radius: 5px;
  color: var(--ink);
  background: var(--card-paper);
  line-height: 1.05;
  text-align: center;
  cursor: pointer;
}

.letter:hover { background: var(--paper) }
.letter[aria-pressed="true"] { background: var(--chosen-paper); box-shadow: 0 0 0 3px var(--spark) }
.letter:focus-visible { outline: 2px solid var(--paper); outline-offset: 3px }
.initial { font-size: 1.1rem; font-weight: bold }
.clash { padding: 1px; border-radius: 3px; font-size: min(0.68rem, 3vw); color: white; background: var(--warning-red) }

/* The letters stay in view while a long notebook scrolls. If their height changes, so must
   --suppositions-height in show.css. */
@media (min-width: 860px) {
  .suppositions { position: sticky; top: -6px; z-index: 1; margin: -6px; padding: 6px; border-radius: var(--radius); background: var(--night) }
}
