# Reviews

## 2027-01-09, at 635ecec

Two bugs, both seen in the built page in Chromium. Neither is in a proved rule.

### Bugs

**1. On a phone, a straight drag joins the wrong guests when a hint is up.**

- Input: a touch screen of 390 by 664, and a fresh Lesson 1. Tap Hint, and don't scroll. Drag a finger
  straight along the bottom row, from Mabel to Opal.
- Right answer: Mabel and Ned hold hands, and so do Ned and Opal. README.md says that you can drag from
  guest to guest, and that's what the same drag gives with no hint up.
- What happened: the first handhold closed the hint, and the stage jumped 59 px down under the finger.
  The page inked and saved Mabel and Ned, **Hattie and Ned**, and **Hattie and Ivor**. Ned and Opal
  stayed blank. One Undo takes it all back, if the player notices.
- It's the same at 360 by 640 and 375 by 667. In Lecture Hall No. 6 at 390 by 664, a drag from Mabel
  to Rufus inked four handholds off that row, and missed three on it.
- Taps go astray too. In that act, with a hint up, tap twice on the spot between Opal and Percy,
  0.7 s apart. That should cross the gap out, but it joined them, and **Ivor and Jemima** as well.
- The stage stayed put at 390 by 800 and at 1280 by 720.

**2. In a tab that has missed another's saves, Undo after a quick drag erases the other tab's marks.**

- Input: open a fresh Lesson 1 in two tabs. In the second, join Hattie and Ivor, and Gus and Mabel,
  without the first hearing of it. In the first, drag from Ada to Clara in one pointer move, so that
  no event falls on Basil. Press Undo.
- Right answer: the second tab's two handholds stay. README.md says that such a tab "makes its changes
  on top of" the other's, and that Undo goes when another tab changes the marks. After a click in
  place of the drag, Undo is disabled.
- What happened: Undo stayed enabled, and rubbed out all four handholds, in both tabs, with no notice.
  Redo brings them back.
- This is rare. I had to block the first tab's storage event, since Chromium caught up by itself after
  a freeze and after the back/forward cache. In a test, store `{"attempts":{"lessons-1":{"held":[6,36]}}}`
  under "progress" with `is_heard: false`, and `drag` from Ada to Clara.

### For the owner to decide

- **Should a tab that's behind be able to lose a whole supposition?** In Lesson 1, one tab pencils Ada
  and Basil, Hattie and Ivor, and Gus and Mabel in A. Another, which has missed that, inks Ada and
  Basil. All of A goes, with no notice, and neither tab's Undo brings it back. README.md says both
  that a supposition which doesn't fit is dropped, and that just "a pencil mark that no longer fits is
  left out". "Ink it" in such a tab drops them too. It's as rare as bug 2.
- **May a hint rub out pencil on a gap that it doesn't ink?** In Lesson 1, pencil Basil and Hattie, and
  take the first hint. That handhold goes, since Basil's hands are now full. README.md allows it, but
  the ticket says that pencil marks stay. There's a notice, and Undo brings it back.
- **Should the player be told when none of their work can be read?** With the saved text cut short,
  every act starts afresh without a word. The old text is kept under "progress.unread" at the next
  save, but nothing on the page leads to it. README.md speaks only of damage to one act.
- One of the accepted limits still loses work: of two saves from two tabs in the same millisecond, one
  was lost 5 times out of 5.

### Tried, and found right

- A separate exhaustive solver finds exactly one answer for each of the 63 pinned acts, the secret.
- 16,380 random steps in Chromium, over all 63 acts, matched a separate model: ink, pencil, inking,
  calls, Clear, Undo, Redo, reloads, cards, dials, and the counts of chains and rings.
- Those steps asked for 2,300 hints. None gave a handhold away, called pencil wrong, or changed with
  the pencil, and every one that was taken was true. The slowest act opened in half a second.
- Double clicks on the buttons, Enter held on "Drop it", keys behind each dialog, the help or another
  tab's mark in the middle of a drag, Clear and getting the work back, "Replay every trial" with a
  trial of one's own, odd addresses, and full storage, which gives a notice.

Not tried: other browsers, a real phone, a screen reader, the sound, and killing the browser.
