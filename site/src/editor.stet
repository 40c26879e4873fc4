// Changes the player's marks, in ink or in pencil, and remembers how to change them back.
import extra/undo
import widgets/toasts
import ./cast
import ./grid { Gap }
import ./merge { Change, Misfit }
import ./notes { Mark, Notes }
import ./programme { Act }
import ./progress
import ./puzzle { Puzzle }
import ./worksheet { Letter, Worksheet }

// The marks as a step left them, with the supposition to stage when that step is undone or redone.
data Version {
  sheet: Worksheet,
  on_undo: Letter? = none,
  on_redo: Letter? = none,
  misfit: Misfit = :dropped,
}

// The marks live in what's saved. `on.write` runs just before this tab saves them, and `on.win`
// just after, if that has solved the act. `on.outside_change` runs when another tab has changed
// them.
pub helper editor(act: Act, puzzle: Puzzle, on.write: Worksheet, on.win, on.outside_change) {
  pub live sheet = progress.attempt_at(act).worksheet(puzzle)
  pub live mark_count = @sheet.count_marks(puzzle.crowd)

  // This is set again after each change, so that a letter which opens later can't take the stage.
  var chosen = @sheet.staged(none)
  pub live staged = @sheet.staged(@chosen)
  pub live is_supposing = @staged is not none

  // The ink together with the supposition that's on the stage.
  pub live notes = @sheet.notes(@staged)

  var history = undo.History<Version>.new()
  pub live can_undo = @history.can_undo()
  pub live can_redo = @history.can_redo()

  // Whether the latest step of the history belongs to a stroke that's still being drawn.
  var is_in_stroke = false

  // What the marks would be if no other tab had changed them.
  var expected = Version { sheet: @sheet }

  // Whether a save has found changes that this tab hadn't heard of. The marks may still be as
  // expected, since the rest of a stroke builds on them, and both tabs may have made the same one.
  var was_behind = false

  // Otherwise Undo would erase what another tab has marked.
  task forget_history {
    run while @was_behind or @sheet != @expected.sheet

    @history.clear()
    @was_behind = false
    @is_in_stroke = false
    @expected = Version { sheet: @sheet }
    @chosen = @staged
    on.outside_change()
  }

  pub fn mark(gap: Gap, mark: Mark) {
    begin_stroke()
    extend_stroke(gap, mark)
  }

  pub fn begin_stroke() { @is_in_stroke = false }

  // All the marks of one stroke are one step to undo.
  pub fn extend_stroke(gap: Gap, mark: Mark) {
    if @notes.mark_at(gap) == mark { return }
    var marked = copy @sheet
    if not marked.set(@staged, gap, mark) { return explain_refusal(gap) }
    if @is_in_stroke {
      write(Version { ..@expected, sheet: marked }, @staged, @expected.misfit)
    } else {
      change_to(marked)
    }

    @is_in_stroke = true
  }

  pub fn change_to(changed: Worksheet, misfit: Misfit = :dropped) {
    step_to(changed, @staged, misfit)
  }

  pub fn stage(letter: Letter) {
    @is_in_stroke = false
    @chosen = letter
  }

  pub fn suppose() {
    var opened = copy @sheet
    if opened.suppose() is some(letter) { step_to(opened, letter, :dropped) }
  }

  pub fn drop() {
    var rest = copy @sheet
    rest.drop(@staged else return)
    change_to(rest)
  }

  pub live can_ink = @notes != @sheet.ink
  pub live can_ink_shared = @sheet.inking_shared() is not none

  pub fn ink() { change_to(@sheet.inking(@staged else return)) }
  pub fn ink_shared() { change_to(@sheet.inking_shared() else return) }

  pub live can_clear = @mark_count > 0 or @is_supposing

  pub fn clear() { change_to(Worksheet(Notes(puzzle.crowd))) }

  pub fn undo() {
    var earlier = copy @expected
    if @history.undo(edit earlier) {
      write(earlier, @expected.on_undo, @expected.misfit, is_retracing: true)
    }
  }

  pub fn redo() {
    var later = copy @expected
    if @history.redo(edit later) {
      write(later, later.on_redo, later.misfit, is_retracing: true)
    }
  }

  fn step_to(changed: Worksheet, letter: Letter?, misfit: Misfit) {
    if changed == @sheet { return }
    @history.record(@expected)
    write(Version { sheet: changed, on_undo: @staged, on_redo: letter, misfit }, letter, misfit)
  }

  fn write(version: Version, letter: Letter?, misfit: Misfit, is_retracing: Bool = false) {
    @is_in_stroke = false
    @chosen = version.sheet.staged(letter)
    @expected = version
    on.write(version.sheet)
    seen = copy @sheet
    found =
      progress.save_marks(act, puzzle, Change { seen, wanted: version.sheet, misfit }, is_retracing)
    if found != seen { @was_behind = true }
    if puzzle.is_solved_by(@sheet.ink.holds) { on.win() }
  }

  fn explain_refusal(gap: Gap) {
    if @sheet.is_locked(gap) {
      return toasts.show(
        "That gap is inked, and ink can't change while you're supposing.",
        duration: 3s,
      )
    }

    first = grid.first_guest(gap)
    busy = if @notes.holds.has_free_hand(first) { grid.second_guest(gap) } else { first }
    toasts.show("{cast.name_of(busy)} has only two hands.", duration: 3s)
  }
}
