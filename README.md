# Who Was Holding Hands

A deduction puzzle, set at an old-fashioned science show. Guests stand in a grid and secretly join
hands. In each trial one of them gets a tingle of static while another may have stepped out, and all
that you learn is how many jumped in each row. Work out who was holding hands.

There are three lessons, and sixty puzzles with 16, 25 or 36 guests. None needs a guess.

## Playing

    stet run --watch    # serves the page at http://127.0.0.1:8080
    stet release        # writes the site to site/dist

- Choose a trial's card to put it on the stage. Each row's dial shows how many really jumped, and
  below it how many your marks would make jump.
- Click a gap to join hands, and again to cross it out. You can also drag from guest to guest.
  Open chains turn red, and closed rings gold.
- **Replay** sends the tingle along your marks, a guest at a time.
- You've won when every trial agrees with your marks. Crosses are optional.
- **Hint** draws the routes that the tingle could have taken in one trial, and circles what they
  share. You may also call three trials of your own in each act.
- Press `?` for the keys. Your work is kept in the browser, and each act has its own address.

The page is written in Stet, whose pages are experimental. It has been tried only in Chromium.

## The rules, and what's proved

These are proved for every arrangement and trial, by `stet prove`. The files are in site/src.

| Rule | Where |
|-|-|
| Nobody has more than two handholds, whether in the secret, in a rival or in your marks. A handhold is between two neighbors. | holds.stet, grid.stet |
| A trial reaches exactly the guests who are still connected to its source, and a row's count is how many of those stand in it. Whoever steps out feels nothing. | trial.stet |
| The same handholds return after each trial: one arrangement gives all of a puzzle's counts. | puzzle.stet |
| No other arrangement of that crowd gives them, so marks win just when they match the secret. | puzzle.stet, deduce.stet |
| Each of a puzzle's trials separates the secret from a competing arrangement that fits all the trials before it. | puzzle.stet, rival.stet |
| A trial is judged to agree with your marks just when they give its counts. It's judged to clash only if no further marks could put that right. | clue.stet |
| What a hint finds is true of the secret. It speaks of a mistake just when you've made one, and there's always a hint until you've won. | hint.stet |

The code that makes up puzzles isn't proved. Instead each puzzle is checked as it's made, and is
thrown away unless the solver settles every gap and each trial has a rival. What's proved is that a
puzzle which passes that check keeps the rules above.

These are only tested:

- That each of the 63 acts does yield a puzzle, that hints solve it by reasoning about one trial at
  a time, and that the later rooms have more routes to weigh.
- The order in which guests jump, and the sorting of groups into chains and rings.
- Everything on the page: what's drawn and said, which of a hint's findings are circled and marked,
  your own trials, dragging, keys, undo and saving.

The sound, and how the animations look, have no tests.

## The code

The rules are in the files above, with notes.stet and groups.stet, and have no vars or views.
secrets.stet and compose.stet make a puzzle from an act's number, and programme.stet lists the acts.
The state is in game.stet, pencil.stet, replay.stet, dragging.stet and progress.stet. The views start
from app.stet, and each has its styles beside it.

Only marks are saved, and the puzzle is made afresh when its act opens. So a change to how puzzles
are composed puts people's saved marks on different puzzles. A test pins one act from each room, to
catch that.

The page uses Stet's look, dialog, toasts, shortcuts, icons and extra/undo. It leaves these:

- widgets/tabs, for the trial cards. Tabs always have one selected, while the stage can show a trial
  that has no card, and the cards wrap into a grid with a button among them.
- widgets/list_keys, for the gaps. It moves along one axis, and the gaps form a staggered grid.
- widgets/tooltips, for the guests' names. Each guest's SVG `<title>` does that job, and doesn't
  open a panel over the gaps.
