# Reviews

Bugs 1 to 6 below have been fixed. The owner has settled the questions with no change to the page, and
README.md has the limits that came of them.

## 2027-01-09, at 635ecec

Two bugs, both seen in the built page in Chromium. Neither is in a proved rule.

### Bugs

**1. On a phone, a straight drag joins the wrong guests when a hint is up.**

- Input: a touch screen of 390 by 664, and a fresh Lesson 1. Tap Hint, and don't scroll. Drag a finger
  straight along the bottom row, from Mabel to Opal.
- Right answer: Mabel and Ned hold hands, and so do Ned and Opal. README.md says that you can drag from
  guest to guest, and that's what the same drag gives with no hint up.
- What happened: the first handhold closed the hint, and the stage jumped 59 px down under the finger.
  The page inked and saved Mabel and Ned, **Hattie and Ned**, and **Hattie and Ivor**. Ned and Opal
  stayed blank. One Undo takes it all back, if the player notices.
- It's the same at 360 by 640 and 375 by 667. In Lecture Hall No. 6 at 390 by 664, a drag from Mabel
  to Rufus inked four handholds off that row, and missed three on it.
- Taps go astray too. In that act, with a hint up, tap twice on the spot between Opal and Percy,
  0.7 s apart. That should cross the gap out, but it joined them, and **Ivor and Jemima** as well.
- The stage stayed put at 390 by 800 and at 1280 by 720.

**2. In a tab that has missed another's saves, Undo after a quick drag erases the other tab's marks.**

- Input: open a fresh Lesson 1 in two tabs. In the second, join Hattie and Ivor, and Gus and Mabel,
  without the first hearing of it. In the first, drag from Ada to Clara in one pointer move, so that
  no event falls on Basil. Press Undo.
- Right answer: the second tab's two handholds stay. README.md says that such a tab "makes its changes
  on top of" the other's, and that Undo goes when another tab changes the marks. After a click in
  place of the drag, Undo is disabled.
- What happened: Undo stayed enabled, and rubbed out all four handholds, in both tabs, with no notice.
  Redo brings them back.
- This is rare. I had to block the first tab's storage event, since Chromium caught up by itself after
  a freeze and after the back/forward cache. In a test, store `{"attempts":{"lessons-1":{"held":[6,36]}}}`
  under "progress" with `is_heard: false`, and `drag` from Ada to Clara.

### For the owner to decide

- **Should a tab that's behind be able to lose a whole supposition?** In Lesson 1, one tab pencils Ada
  and Basil, Hattie and Ivor, and Gus and Mabel in A. Another, which has missed that, inks Ada and
  Basil. All of A goes, with no notice, and neither tab's Undo brings it back. README.md says both
  that a supposition which doesn't fit is dropped, and that just "a pencil mark that no longer fits is
  left out". "Ink it" in such a tab drops them too. It's as rare as bug 2.
- **May a hint rub out pencil on a gap that it doesn't ink?** In Lesson 1, pencil Basil and Hattie, and
  take the first hint. That handhold goes, since Basil's hands are now full. README.md allows it, but
  the ticket says that pencil marks stay. There's a notice, and Undo brings it back.
- **Should the player be told when none of their work can be read?** With the saved text cut short,
  every act starts afresh without a word. The old text is kept under "progress.unread" at the next
  save, but nothing on the page leads to it. README.md speaks only of damage to one act.
- One of the accepted limits still loses work: of two saves from two tabs in the same millisecond, one
  was lost 5 times out of 5.

### Tried, and found right

- A separate exhaustive solver finds exactly one answer for each of the 63 pinned acts, the secret.
- 16,380 random steps in Chromium, over all 63 acts, matched a separate model: ink, pencil, inking,
  calls, Clear, Undo, Redo, reloads, cards, dials, and the counts of chains and rings.
- Those steps asked for 2,300 hints. None gave a handhold away, called pencil wrong, or changed with
  the pencil, and every one that was taken was true. The slowest act opened in half a second.
- Double clicks on the buttons, Enter held on "Drop it", keys behind each dialog, the help or another
  tab's mark in the middle of a drag, Clear and getting the work back, "Replay every trial" with a
  trial of one's own, odd addresses, and full storage, which gives a notice.

Not tried: other browsers, a real phone, a screen reader, the sound, and killing the browser.

## 2027-01-09, at 2f7433d

A second look at the same code, so the two bugs above still stand. It went where that review hadn't:
sound, leaving an act, the width of a finger, other screens, the keyboard, the replay and the rivals.

Four more bugs, all seen in the released page in Chromium. None loses work, or is in a proved rule.

### Bugs

**3. A replay goes on sounding after you've left its act.**

- Input: solve Lesson 1, with the sound on. Press "Replay every trial", and a second later press
  "On to Lesson 2".
- Right answer: silence. A yelp is a guest jumping, and nobody in Lesson 2 is. Within an act, a replay
  stops as soon as you choose a trial or make a mark.
- What happened: 7 more yelps played over Lesson 2's still stage. Going on from Lecture Hall No. 6,
  **40 more played, for 25 seconds**. Choosing a trial and marking a gap in the new act didn't stop
  them. A plain Replay carries on too, if you leave by the Programme.
- I counted the calls of `OscillatorNode.start`, on a running audio context.

**4. On a phone, a broad fingertip can't drag in the Lecture Hall.**

- Input: a touch screen of 390 by 664, and a fresh Lecture Hall No. 1. Put a finger on the very middle
  of Tilly, with a contact radius of 16 px, and drag straight up to Hattie.
- Right answer: Tilly and Ned hold hands, and so do Ned and Hattie. README.md says that you can drag
  from guest to guest, and that's what a radius of 12 px gives.
- What happened: nothing was marked, and the page scrolled by 124 px. A sideways drag, from Hattie to
  Ivor, marked nothing either. A tap on the middle of Basil inked Ada and Basil.
- At 360 by 640 it begins at a radius of 14 px, and at 16 px in the Salon. At 390 by 664 the smaller
  rooms were right up to 22 px.
- The touches were emulated, by `radiusX` and `radiusY` in `Input.dispatchTouchEvent`. I can't say how
  often a real phone reports one so broad.

**5. In a dark high-contrast theme, the cards' counts can't be read.**

- Input: Parlor No. 1, with `forced-colors: active` and a dark scheme, as in Windows' dark contrast
  themes. Look at the card for Trial 2, and press Hint.
- Right answer: 0, 0, 1, 3 can be read on the card. Those counts are the puzzle's clues.
- What happened: every count but 0 is #2a1c1a on black, so the card shows two zeros and two near
  blanks. It's so on each card that isn't chosen, and in the hint's routes. The dials, the chosen card
  and the light theme are all readable.

**6. At some window widths, the first handhold resizes the stage under the mouse.**

- Input: a window of 1054 by 768, and a fresh Lecture Hall No. 6. Click the middle of the gap between
  Ernest and Flora, and 0.7 s later click again without moving.
- Right answer: the gap is crossed out, as README.md says, and as it is at widths of 1040 and 1080.
- What happened: the stage grew by 32 px, the gap moved 29 px down, and the second click missed it.
  So Ernest and Flora were left holding hands. The other three gaps that I tried in the bottom two
  rows did the same.
- Of the even widths from 860 to 1400, it's just 1050 to 1058. That's in Liberation Serif, and another
  font may move the range. Unlike bug 1, it needs no hint.

### For the owner to decide

- **Should a tab save again once there's room?** With storage full, mark four gaps in one tab, and let
  a second tab make a save that fits. Then free the storage, and mark another gap in the first. That
  tab still saves nothing, and a reload loses all five marks. Its notice does stay up. With no second
  tab, the next mark saves everything.
- **Should a notice cover the tools?** At 1280 by 720, press Back while Clear's question is open.
  Nothing is rubbed out, but "This page changed before you could answer" hides Hint, Undo, Redo and
  Clear. It stays, even in other acts, until it's dismissed.
- **Should Back return to the act that the page opened on?** Open the bare address at Lesson 1, go to
  Lesson 2, mark a gap, reload and press Back. It shows Lesson 2 again.
- **Should holding S open all six suppositions?** It does, and each is a step to undo.
- The accepted limit on a killed browser is a few seconds' work. Three marks were lost when it was
  killed 3 s later, and kept when it was killed 8 s later, or quit at once.

### Tried, and found right

- In all 63 acts, the finale's count of chains, rings and lone guests matches a separate model. Each of
  the 463 rivals, as drawn, gives nobody a third hand, fits the earlier trials and fails its own.
- In 21 acts, one replay each matched that model beat by beat, in who has jumped and on the dials.
- Calling a trial by keyboard, Enter held on a guest, Nobody, "Ink it" and Clear, Caps Lock, and the
  keys once the focused button has gone. Each gap and card has its state in the accessibility tree.
- Mute, the fanfare, Back with the help or the Programme open, a mouse drag that ends on a gap, a slow
  script, the site in a subfolder, and storage that's blocked.
- Calls and hints at 320 by 568, and on a phone on its side. They need scrolling, but not sideways.

Not tried: other browsers, a real phone, a real screen reader, and listening to the sound.
