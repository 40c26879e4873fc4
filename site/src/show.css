/* site/stillness.css adds to this layout, so that no mark moves the stage. Read that first. */
.show, .theater, .desk { display: flex; flex-direction: column; gap: 12px; min-width: 0 }
.footlights { display: flex; flex-wrap: wrap; align-items: center; justify-content: space-between; gap: 8px 16px }
.tools { display: flex; gap: 4px }
h2 { margin: 0; font-size: 1.35rem; color: var(--brass) }

.tally { display: flex; gap: 18px; margin: 0; padding: 0; list-style: none; white-space: nowrap }
.tally li { display: flex; align-items: center; gap: 7px; margin: 0 }
.tally li::before { content: ""; box-sizing: border-box; border-radius: 9px }
.chains::before { width: 24px; height: 9px; background: var(--chain); outline: 1px solid #fff4 }
.rings::before { width: 18px; height: 18px; border: 5px solid var(--closed-ring) }

.billing p { margin: 6px 0 0; line-height: 1.35 }

/* On a phone the title goes above the stage, and the letters and trials directly below it. */
@media (max-width: 859px) {
  .show { gap: 8px; max-width: 620px; width: 100%; margin: -6px auto 0 }
  .theater, .desk { display: contents }
  .billing { order: -1; font-size: 0.9rem }
  .footlights { order: 1; flex-direction: column-reverse; font-size: 0.9rem }
  .tools button { padding-inline: 10px }
}

@media (min-width: 860px) {
  .show { flex: 1; flex-direction: row; gap: 28px; min-height: 0 }
  .theater { flex: 1 }

  /* This is positioned so that text for screen readers scrolls with it, and can't lengthen the page. */
  .desk { position: relative; width: clamp(320px, 34%, 440px); margin: -6px; padding: 6px; overflow-y: auto }

  /* The suppositions' controls stick to its top, so a hint that's scrolled into view has to stop
     below them. suppositions.css gives them this height, and 12px is the gap between parts. */
  .desk { --suppositions-height: 92px; scroll-padding-top: calc(var(--suppositions-height) + 12px) }
}
