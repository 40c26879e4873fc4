// The hint that's showing. It goes by the ink alone.
import widgets/toasts
import ./calling { calling }
import ./editor { editor }
import ./hint { Hint, hint_for }
import ./notes { Notes }
import ./puzzle { Puzzle }
import ./staging { staging }
import ./wording

// Something that has happened, or is about to, which may close a hint.
pub type Happening = dismissal | call | outside_change | own_change(ink: Notes)

pub helper hinting(puzzle: Puzzle, marking: editor, calls: calling, stage: staging) {
  pub var hint: Hint? = none
  pub live circled = if @hint is some(hint) { hint.outstanding(marking.ink) } else { [] }

  pub fn ask() {
    calls.cancel()
    @hint = hint_for(puzzle, marking.ink)
    if @hint?.reason is some(:follows(index, _)) { stage.show(puzzle.clues[index].trial) }
    if @hint is not none { Window.scroll_into_view("hint") }
  }

  pub fn mark_it() {
    taken = (@hint else return).taken_on(marking.sheet, puzzle)
    thinned = taken.thinned_since(marking.sheet, puzzle.crowd)
    marking.take_hint(taken)
    if not thinned.is_empty() {
      toasts.show(wording.describe_lost_pencil(thinned), duration: 6s)
    }
  }

  // A hint stays only while the player works through it or uses the pencil, short of a win.
  pub fn close_on(happening: Happening) {
    shown = @hint else return
    stays = match happening {
      :dismissal | :call | :outside_change => false
      :own_change(ink) =>
        shown.outlasts(marking.ink, ink, puzzle.crowd) and not puzzle.is_solved_by(ink.holds)
    }

    if not stays { @hint = none }
  }
}
