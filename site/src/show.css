.show, .theater, .desk { display: flex; flex-direction: column; gap: 12px; min-width: 0 }
.footlights { display: flex; flex-wrap: wrap; align-items: center; justify-content: space-between; gap: 8px 16px }
.tools { display: flex; gap: 4px }
h2 { margin: 0; font-size: 1.35rem; color: var(--brass) }

/* The browser scrolls to keep something in the window still, and that has to be the stage. */
.theater > :global(:not(.stage-room)) { overflow-anchor: none }

.tally { display: flex; gap: 18px; margin: 0; padding: 0; list-style: none; white-space: nowrap }
.tally li { display: flex; align-items: center; gap: 7px; margin: 0 }
.tally li::before { content: ""; box-sizing: border-box; border-radius: 9px }
.chains::before { width: 24px; height: 9px; background: var(--chain); outline: 1px solid #fff4 }
.rings::before { width: 18px; height: 18px; border: 5px solid var(--closed-ring) }

.billing p { margin: 6px 0 0; line-height: 1.35 }

/* On a phone the title goes above the stage, and the letters and trials directly below it.
   The page is always long enough to scroll, so that no scroll bar comes or goes beside the stage. */
@media (max-width: 859px) {
  .show { gap: 8px; max-width: 620px; width: 100%; min-height: calc(100dvh + 130px); margin: -6px auto 0 }
  .theater, .desk { display: contents }
  .desk > :global(*) { overflow-anchor: none }
  .billing { order: -1; font-size: 0.9rem }
  .footlights { order: 1; flex-direction: column-reverse; font-size: 0.9rem }
  .tools button { padding-inline: 10px }
}

@media (min-width: 860px) {
  .show { flex: 1; flex-direction: row; gap: 28px; min-height: 0 }
  .theater { flex: 1 }

  /* The stage gets the height that's left, so the counts mustn't decide whether the tools wrap. */
  .tally { width: 32ch }

  /* This is positioned so that text for screen readers scrolls with it, and can't lengthen the page. */
  .desk { position: relative; width: clamp(320px, 34%, 440px); margin: -6px; padding: 6px; overflow-y: auto; scroll-padding-top: 104px }
}
