/* What keeps the stage still. Read this before you change the layout.

   A mark mustn't move or resize the stage, or the next tap, or the rest of a drag, lands on another
   gap. But a mark does change what's round the stage: the caption above it, the tally below it, and
   the hint and the invitation to ink in the notebook. Each rule here stops one way in which that
   could reach the stage, and they're all needed. stage.tests measures the result. */

/* 1. The caption's height is fixed, with room for the longest one at lecturer.css's font sizes. */
.lecturer { height: 4.125rem }

@media (max-width: 1199px) {
  .lecturer { height: 92px }
}

/* 2. The browser scrolls to keep something in the window still, and that has to be the stage. */
.theater > :not(.stage-room) { overflow-anchor: none }

@media (max-width: 859px) {
  .desk > * { overflow-anchor: none }
}

/* 3. In a wide window the stage gets the height that's left, so the counts in the tally mustn't
   decide whether the tools wrap. The notebook scrolls by itself there, as show.css has it. */
@media (min-width: 860px) {
  .tally { width: 32ch }
}

/* 4. In a narrow window the page is always long enough to scroll, so that no scroll bar comes or
   goes beside the stage. The extra length is about that of the title and the caption, which lets
   the stage be scrolled to the top of the window. */
@media (max-width: 859px) {
  .show { --above-stage: 130px; min-height: calc(100dvh + var(--above-stage)) }
}

/* 5. There a hint that closes would shorten the page, and the browser would scroll it back. So the
   page keeps the length that's in use, which stillness.stet measures. That changes as the page is
   scrolled, and isn't inherited, so that nothing inside has to be restyled. */
@property --length-in-use { syntax: "<length>"; inherits: false; initial-value: 0px }

@media (max-width: 859px) {
  .page { min-height: var(--length-in-use) }
}
