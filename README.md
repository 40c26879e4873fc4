# Who Was Holding Hands

This page is a deduction puzzle, set at an old-fashioned science show. Guests stand in a grid, and
each secretly holds hands with up to two neighbors. In each *trial*, one guest gets a tingle of
static, which passes from hand to hand, while another guest may have stepped out. You're told only
how many jumped in each row, and from that you work out who was holding hands.

Each puzzle is called an *act*. There are three lessons, and then sixty acts with 16, 25 or 36
guests. None needs a guess. The page has no server, and keeps your work in the browser.

## Start it

You need Stet, and node 22.15 or later. Run this in the project's top folder:

    stet run --watch

Then open <http://127.0.0.1:8080/?act=lessons-1>. To publish the page, run `stet release`, which
writes the site to site/dist.

## Solve Lesson 1

Nine guests stand on the stage, and pointing at one shows their name. The dotted circle between two
neighbors is a *gap*, and clicking it joins their hands. Each trial has a card in the notebook.

    Ada    Basil   Clara
    Gus    Hattie  Ivor
    Mabel  Ned     Opal

1. Trial 1 is on the stage. Ada gets the tingle, and the dials beside the rows read 3, 0 and 0, so
   just the top row jumped. Click the gap between Ada and Basil, and then the one between Basil and
   Clara. The card for Trial 1 now says "agrees".
2. Click the card for Trial 2. Gus gets the tingle, and the dials read 0, 1 and 2. He's the only one
   in his row who jumped, so it went down and then along. Join Gus and Mabel, and Mabel and Ned.
3. Click the card for Trial 3. Opal gets the tingle, and the dials read 0, 2 and 1, so it went up
   and then along. Join Ivor and Opal, and Hattie and Ivor.

All three cards agree, and the page says "Bravo!". Press "On to Lesson 2" to go on. If you slip,
press Undo, and if you're stuck, press Hint.

## What's proved, and what's only tested

The puzzle's logic is proved. Nobody has more than two handholds, a trial reaches exactly the guests
who are connected to its source, and what a hint finds is true. Each puzzle is checked as it's made,
and one that passes is proved to have just one answer. It's also proved that the rule for saving
changes only the ink that you changed, and that Clear asks first.

The rest of the page is only tested. That includes all that's drawn and said, dragging, the keys,
Undo, when sounds play, and that every act yields its puzzle. How the notes sound, and how the
animations look, have no tests. [The checks in full](#the-checks-in-full) has both lists.

A change has to pass these two commands. The first proves the claims, in about a minute. The second
runs the tests in site/src and the scripts in site/test, and takes about ten minutes.

    stet prove --thorough
    stet test --thorough --scripts

The tests need `chromium` on the PATH, or its path in CHROME_PATH. If you run them as root, set
STET_NO_BROWSER_SANDBOX=1, since Chromium has no sandbox for root. The scripts turn it off for root
by themselves. While you work, you can run just one file's tests:

    stet test site/src/dragging.tests

The scripts drive the built site in Chromium, for what Stet's page tests can't set up. They are
contrast.mjs for high-contrast themes, fingertips.mjs for broad touches, and fanfare.mjs and
silence.mjs for sound. To run one by itself, build the site first:

    stet build
    SITE=site/tmp/site node site/test/fanfare.mjs

## The page's rules

A *mark* is a handhold or a cross on a gap. Your own marks are the *ink*, and a *supposition* is a
set of *pencil* marks on top of it, for trying out a route.

### Marking and winning

- Click a gap to join hands, and again to cross it out. You can also drag from guest to guest.
  Open chains turn red, and closed rings gold.
- You've won when every trial agrees with your ink. Crosses are optional, and pencil never wins.
- A touch counts where its middle is, however broad the fingertip, just as a click there would. A gap
  reaches a little under halfway to the middles of its two guests.
- A mark, in ink or in pencil, leaves the stage where it is on the screen, and the same size. Only a
  win may move it. If a mark closes a hint, a phone's page keeps its length until you scroll up.
- Press `?` for the keys. While the keyboard is on a gap, its two guests show their names.
- In a high-contrast theme, the counts on the cards and in a hint take the theme's color for text.

### Trials and replays

- Choose a trial's card to put it on the stage. Each row's dial shows how many really jumped, and
  below it how many your marks would make jump. The ribbon is cut where a guest has stepped out.
- **Replay** sends the tingle along your marks, a guest at a time.
- You may call three trials of your own in each act, even while supposing, and each is run on the
  real handholds. A call is spent only when you've chosen who gets the tingle, and then either a
  different guest or **Nobody**. Choosing the first guest again does nothing. Cancel, Escape and a
  repeat of a trial cost nothing. A spent call stays spent, whatever you drop or clear.
- Once an act is solved you can tingle anyone for fun. If it stops being solved, the stage goes back
  from such a trial to Trial 1.
- **Replay every trial**, on a solved act, plays each card in the notebook once, in order, and leaves
  the last on the stage. That includes your own trials, but not one that was just for fun.
- However you leave an act, its replay and its fanfare end. A note that has begun may finish.

### Supposing

- **Suppose** (S) opens an empty supposition under the first free letter from A to F, and puts it on
  the stage. It's disabled with six open, and on a solved act.
- A letter's button puts that supposition on the stage. It says "clashes" when any card would.
- While any is open, you mark in pencil, and only taking a hint can change an inked gap. The
  stage, the cards and the limit of two hands take the ink and the staged supposition together.
- A drag carries on past inked gaps, and the first gap that isn't inked settles whether it joins or
  parts. It ends if another supposition, or none, comes onto the stage.
- When every card agrees with the pencil, you're invited to ink it.
- **Drop it** discards the staged supposition, and stages the first that's left. A double click drops
  only one. **Ink it** inks the staged one, and **Ink what they share** inks the pencil marks that are
  the same in all of two or more, clashing or not. Both discard them all, and are disabled when
  they'd ink nothing.

### Hints

- **Hint** draws the routes that the tingle could have taken in one trial, and circles what they
  share. A route leaves out a handhold that would only close a ring, since the tingle doesn't need it.
- A hint goes by the ink alone, and its card says so while any supposition is open. Its trial, routes
  and circles are the same whatever is in pencil, and it never calls a pencil mark wrong. A pencil
  cross on a circled gap is shown at the circle's rim.
- It stays up, with the same circles, while you open, switch, mark or drop suppositions, or undo or
  redo any of that. Inking and Clear close it if they change the ink on a gap that it isn't about,
  or leave nothing circled.
- **Mark it for me** and **Rub it out** change the ink. If that solves the act, you've won, and the
  suppositions go. Otherwise every supposition stays open under its letter, even if it's left empty,
  and the same one stays on the stage. Where the hint inks a gap, the ink replaces the pencil.
- The other pencil marks stay, except that nobody gets a third hand. If the hint's handholds take a
  hand that a pencil handhold needs, that pencil handhold is rubbed out, and a notice says in which
  suppositions. If either of two could stay, a sideways one is kept first, and then the one that's
  further left or further up.

### Clear, Undo and Redo

- **Clear** rubs out the ink and discards the suppositions, even if they're all empty. It asks first,
  and says how many marks would go, counting handholds and crosses together, in the ink and in each
  supposition's pencil.
- The keyboard starts on "Keep my marks", and Escape means the same. While the question is open, no
  key, click or drag changes a mark. A double click on Clear only asks.
- A mark, a whole drag, opening, dropping or inking a supposition, taking a hint and "Rub them out"
  are each one step to undo. Switching between suppositions is none.
- Undo and Redo stage the supposition that they change, or that was staged when you inked or cleared.
  Undoing Suppose goes back to the one that was staged before. Undoing a hint brings back the ink and
  every supposition as they were, and stages the one that was on the stage then.

### Saved work

- Your work, with its suppositions, is kept in the browser, and each act has its own address. Pencil
  marks too make an act "begun" in the Programme.
- If what's saved for an act is damaged, that act starts afresh and the others are kept.
- A saved supposition is dropped, and the rest of its act kept, if it's damaged or doesn't fit the ink.
  It doesn't fit if it marks an inked gap or needs a third hand, or if the ink has solved the act.

### Several tabs

Tabs share their work, including suppositions. A tab is *behind* if it has missed another tab's
saves, as it may while it's frozen.

- Each tab starts on the first open letter, and keeps its choice while that one is open.
- When another tab changes an act's marks, even in pencil, that act's Undo, Redo and hint go. If
  Clear's question is open, it's asked again with the new count, or goes if there's nothing left.
- A tab that's behind finds such a change at its next save, and its Undo and Redo go then. The rest
  of a slow drag is a new step.
- It makes its own change on top of the other tab's. Its Suppose doesn't empty a letter that the other
  has opened, and a pencil mark that no longer fits is left out. Its "Ink it" and Clear discard the
  suppositions that it has seen, and may leave others.
- If that save is itself an Undo or a Redo, and would take back anything that the other tab has
  marked or rubbed out, it changes no mark. A mark that the other tab has changed and changed back
  unheard still counts as this tab's.
- If it's supposing and takes a hint, the newer suppositions give way to that just as its own do. No
  notice is given about pencil that it hadn't seen.

## Limits

- A browser that's killed may lose its last marks.
- Of two saves from two tabs within a few milliseconds, one may be lost, even if they're for
  different acts.
- If a tab that's behind changes the ink, it can lose a whole supposition that it hasn't seen, and
  Undo won't bring that back.
- If none of the saved work can be read, every act starts afresh without a notice.
- If storage fills with two tabs open, one may stay unable to save, and its notice stays up.
- The page expects to have its site's storage keys "progress" and "sound" to itself.
- The page is written in Stet, whose pages are experimental. It has been tried only in Chromium.

## The checks in full

### What's proved

These are proved for every arrangement and trial. The files are in site/src. The *secret* is the real
arrangement of handholds, and a *rival* is one that competes with it.

| Rule | Where |
|-|-|
| Nobody has more than two handholds, whether in the secret, in a rival, in your ink, or in the ink together with any one supposition. | holds.stet, worksheet.stet |
| A handhold is between two neighbors, side by side or one behind the other. Each pair of neighbors has exactly one gap, so "every arrangement" leaves none out. | grid.stet, holds.stet |
| A trial reaches exactly the guests who are still connected to its source, and a row's count is how many of those stand in it. The source jumps too. Whoever steps out feels nothing. | trial.stet |
| The tingle crosses one handhold on each beat, and reaches each guest by the shortest way that's left. Stopped on any beat, it has reached just those who have jumped by then. | trial.stet |
| Every guest is in exactly one group, which has everyone who's connected to them. Its members are in order along their handholds, and it's a ring just when none has a free hand. | groups.stet |
| The same handholds return after each trial: one arrangement gives all of a puzzle's counts, and those of your own trials. No trial in the notebook names anyone outside the crowd. | puzzle.stet, logbook.stet |
| No other arrangement of that crowd gives the puzzle's counts, so marks win just when they match the secret. | puzzle.stet, deduce.stet |
| Each of a puzzle's trials rules out a rival that fits all the trials before it. | puzzle.stet, rival.stet |
| A trial agrees with your marks just when they give its counts. Otherwise it clashes just when too many jump in a row, or the tingle has nowhere left to go. Once it clashes, no further marks could make it agree. | clue.stet |
| What a hint finds is true of the secret. It speaks of a mistake just when your ink has one, and there's a hint just until you've won. | hint.stet |
| Each route in a hint keeps to the ink that you had when you asked, gives the trial's counts and bears the hint out. No two are the same, and any arrangement that fits that ink and that trial contains one of them. | deduce.stet, hint.stet |
| A new hint circles something. Taking it changes the ink only where it's circled, adds no wrong ink and rubs out no right ink. It rubs out the mistake, or else settles every gap that it's about, even if you've since marked some of those wrongly. | hint.stet, hint/marking.stet |
| Taking a hint gives the same ink whatever is in pencil. If that wins, no supposition is left. Otherwise they all stay open, and none gains a pencil mark. A pencil mark goes only if its gap is now inked, or it would need a third hand. A supposition that was right stays right, and keeps every mark, in pencil or in ink. | hint.stet, worksheet.stet |
| The notebook has at most three trials of your own, with no repeats, whatever was saved. A new one is accepted while you have a call left. | logbook.stet |
| Until an act is solved, the trial that's picked for the stage is one from the notebook. | logbook.stet |
| An act's ink and calls are read back as they were saved. No saved mark can join hands outside the crowd. | attempt.stet, logbook.stet |
| A save changes the ink only on the gaps that you changed, even in a tab that's behind. Each change is kept, unless the other tab's ink leaves no hand free for it. The save records a win just when the ink is then the secret, and forgets no win or call. | merge.stet |
| Saving an Undo or a Redo leaves every gap that differs from what this tab had seen as it is, in ink and in each supposition's pencil. That's checked on every such save, which is dropped otherwise. In a tab that's up to date it's never dropped. | merge.stet |
| The count of your marks is the handholds plus the crosses inside the crowd. The ink counts once, and each supposition's pencil is added. | notes.stet, worksheet.stet |
| Opening, marking or dropping a supposition changes neither the ink nor any other supposition. While any is open, a mark is refused just when its gap is inked or it needs a third hand. | worksheet.stet |
| A new supposition is empty and takes the first free letter, and is refused just when six are open. The staged one is your choice if that's open, and otherwise the first. | worksheet.stet |
| Inking keeps the old ink, adds just that supposition's pencil or just what two or more all share, and discards them all. If any one of them was right, what they share is right. | worksheet.stet |
| A supposition clashes just when a card does, and is worth inking just when every card agrees. That goes by the cards and the marks, and not by the secret. Marks that could still be made to fit every card never clash. | clue.stet |
| No saved supposition changes the ink that's read back, and a solved act has none. On any other act, each one that fits the ink is read back as it was saved, even if another doesn't fit. | attempt.stet, worksheet.stet |
| Clear rubs out nothing until you've said yes to a question. Redo can repeat a Clear without asking. | app.stet |

### Where the proofs stop

The code that makes up puzzles isn't proved. Instead each puzzle is checked as it's made, and is
thrown away unless the solver settles every gap and each trial has a rival. What's proved is that a
puzzle which passes that check keeps the rules above.

A claim is about the calls that return. Only a trial's ripple is also proved to end without a panic.

Only the claim about Clear covers the page's handlers, and it takes Stet's dialog and runtime on
trust. No claim covers a view. So it's proved what the rules give, and only tested that the page asks
them the right questions and draws their answers. In particular, no claim says that a drag or an Undo
changes the gaps that you meant, or that Undo goes once a tab has seen another's marks.

The rules about suppositions are for a tab that's up to date. In one that's behind, it's proved that
merging its pencil work leaves the other suppositions alone, and only tested that the result is what's
saved.

### What's only tested

- Each of the 63 acts yields a puzzle, and the same one as before. Every act's secret, trials and
  counts are pinned, both in native code and in the page's JavaScript.
- Hints solve each act by reasoning about one trial at a time, without giving a handhold away, and
  the later rooms have more routes to weigh.
- A hint is the same whatever is in pencil, stays up through work in pencil, and is one step to undo
  once it's taken. The tests also cover which of two pencil handholds gives way, and its notice.
- What's saved survives its trip through JSON and the browser, a damaged act leaves the others
  readable, and a supposition that's damaged or doesn't fit is dropped whole.
- Two tabs share their marks and calls. The tests also cover a change to a supposition that another
  tab has changed too, and a hint that's taken in a tab that's behind.
- Undo and Redo never take back another tab's mark. merge.tests plays at random while another tab
  marks, heard or not, and saved_marks.tests compares Undo and Redo with a plain model meanwhile.
- Pencil gets no "Bravo!" or trial for fun, and Undo and Redo stage the right supposition.
  editor.tests supposes and takes hints at random, beside a plain model.
- A call is spent only on a guest, and then a different guest or Nobody. calling.tests makes calls
  by random presses, beside a plain model.
- Clear's question shows the right count, and nothing changes a mark while it's open. A double click
  or tap can't answer it, and drops only one supposition. For both, Stet's runtime drops the rest of
  whatever the browser counts as a double click, and a second tap within half a second.
- No mark moves the stage. stage.tests measures it in random windows, scrolled at random.
- A broad touch counts where its middle is, the counts stand out in forced themes, the fanfare plays
  just for a win in this tab, and an act that has been left starts no sound. The scripts test these,
  with emulated touches and themes.
- Everything else on the page is only tested too: what's drawn and said, the replay's order, timing
  and sparks, dragging, keys and undo. game.tests plays a lesson at random beside a plain model, and
  compares the marks, dials, cards and counts of chains and rings after each step.

## The code

The code is in site/src, where a file's tests and styles are beside it under the same name.

- **The rules** are in the files that the table above names, apart from app.stet, and have no vars or
  views. Their longer lemmas are in site/src/proofs. secrets.stet and compose.stet make a puzzle from
  an act's number, and programme.stet lists the acts.
- **The state** of an act starts from game.stet. That joins up editor.stet for marks and Undo,
  staging.stet for the trial on the stage, calling.stet, hinting.stet and clearing.stet.
- **Saving** goes from saved_marks.stet, which also notices other tabs, through progress.stet to the
  browser. merge.stet explains what's saved when a tab is behind.
- **The views** start from app.stet. Before you change their layout, read site/stillness.css, which
  explains what keeps the stage still. The shared colors are named in site/style.css.

A spec function or a test's plain model may look like a copy of the code that it checks. Keep them
separate, so that one slip can't change both.

Marks and calls are saved, but the puzzle is made afresh when its act opens. So a change to how
puzzles are composed puts people's saved marks on different puzzles. site/src/pinned_acts.txt has
every act, to catch that. If its tests fail, mend the code and not that file.

The page uses Stet's look, dialog, toasts, shortcuts, icons and extra/undo. It leaves these:

- widgets/tabs, for the trial cards. Tabs always have one selected, while the stage can show a trial
  that has no card, and the cards wrap into a grid with a button among them.
- widgets/tabs, for the suppositions' letters too. They're buttons in six fixed places, often none is
  open, and they have no panel of their own, since the stage and every card follow them.
- widgets/list_keys, for the gaps. It moves along one axis, and the gaps form a staggered grid.
- widgets/tooltips, for the guests' names. Each guest's SVG `<title>` does that job for the mouse,
  and labels on the stage do it for the keyboard. Neither opens a panel over the gaps.
