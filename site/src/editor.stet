// Changes the player's marks, in ink or in pencil, and remembers how to change them back.
import extra/undo
import widgets/toasts
import ./cast
import ./grid { Gap }
import ./merge { Misfit }
import ./notes { Mark, Notes }
import ./puzzle { Puzzle }
import ./saved_marks { saved_marks }
import ./worksheet { Letter, Worksheet, letter_count }

// One step to undo or redo.
data Step {
  // The marks as it left them.
  sheet: Worksheet,
  staged_on_undo: Letter? = none,
  staged_on_redo: Letter? = none,
  misfit: Misfit = :dropped,
}

pub helper editor(puzzle: Puzzle, saved: saved_marks) {
  pub live sheet = saved.sheet
  pub live ink = @sheet.ink
  pub live mark_count = @sheet.count_marks(puzzle.crowd)

  // Only ink wins.
  pub live is_solved = puzzle.is_solved_by(@ink.holds)

  // This is set again at each step, so that a letter which opens later can't take the stage.
  var chosen_letter = @sheet.staged(none)
  pub live staged = @sheet.staged(@chosen_letter)

  // The ink together with the supposition that's on the stage, and which of those are pencil.
  pub live notes = @sheet.notes(@staged)
  pub live pencilled = @sheet.pencilled(@staged, puzzle.crowd)

  // The step that Undo would take back. The history has those before and after it.
  var last_step = Step { sheet: @sheet }
  var history = undo.History<Step>.new()

  // Whether the last step is a stroke that's still being drawn.
  var is_in_stroke = false

  pub live can_suppose = not @is_solved and @sheet.open_letters().size < letter_count
  pub live can_ink = @notes != @ink
  pub live can_ink_shared = @sheet.inking_shared() is not none
  pub live can_clear = @mark_count > 0 or @sheet.is_supposing()
  pub live can_undo = @history.can_undo()
  pub live can_redo = @history.can_redo()

  pub fn mark(gap: Gap, mark: Mark) {
    end_stroke()
    extend_stroke(gap, mark)
  }

  // All the marks of one stroke are one step to undo.
  pub fn extend_stroke(gap: Gap, mark: Mark) {
    if @notes.mark_at(gap) == mark { return }
    var marked = copy @sheet
    if not marked.set(@staged, gap, mark) { return explain_refusal(gap) }
    if @is_in_stroke {
      @last_step.sheet = marked
      saved.save_edit(marked, @last_step.misfit)
    } else {
      take_step(marked, @staged)
      @is_in_stroke = true
    }
  }

  pub fn end_stroke() { @is_in_stroke = false }

  pub fn stage(letter: Letter) { stage_in(@sheet, letter) }

  pub fn suppose() {
    var opened = copy @sheet
    if @can_suppose and opened.suppose() is some(letter) { take_step(opened, letter) }
  }

  pub fn drop() {
    var rest = copy @sheet
    rest.drop(@staged else return)
    take_step(rest, @staged)
  }

  pub fn ink_staged() { take_step(@sheet.inking(@staged else return), @staged) }
  pub fn ink_shared() { take_step(@sheet.inking_shared() else return, @staged) }
  pub fn clear() { take_step(Worksheet(Notes(puzzle.crowd)), @staged) }

  // A hint that leaves this tab's suppositions open mustn't cost a whole one of another tab's.
  pub fn take_hint(taken: Worksheet) {
    take_step(taken, @staged, misfit: if taken.is_supposing() { :trimmed } else { :dropped })
  }

  pub fn undo() {
    undone = copy @last_step
    if not @history.undo(edit @last_step) { return }
    stage_in(@last_step.sheet, undone.staged_on_undo)
    saved.save_undo_or_redo(copy @last_step.sheet, undone.misfit)
  }

  pub fn redo() {
    if not @history.redo(edit @last_step) { return }
    redone = copy @last_step
    stage_in(redone.sheet, redone.staged_on_redo)
    saved.save_undo_or_redo(redone.sheet, redone.misfit)
  }

  // Starts again from the marks as they now are.
  pub fn forget_history() {
    @history.clear()
    @last_step = Step { sheet: @sheet }
    stage_in(@sheet, @staged)
  }

  fn take_step(wanted: Worksheet, letter: Letter?, misfit: Misfit = :dropped) {
    if wanted == @sheet { return }
    @history.record(@last_step)
    @last_step = Step { sheet: wanted, staged_on_undo: @staged, staged_on_redo: letter, misfit }
    stage_in(wanted, letter)
    saved.save_edit(wanted, misfit)
  }

  // A stroke can't go on once a supposition has been picked afresh.
  fn stage_in(sheet: Worksheet, letter: Letter?) {
    end_stroke()
    @chosen_letter = sheet.staged(letter)
  }

  fn explain_refusal(gap: Gap) {
    if @sheet.is_locked(gap) {
      return toasts.show(
        "That gap is inked, and ink can't change while you're supposing.",
        duration: 3s,
      )
    }

    first = grid.first_guest(gap)
    busy = if @notes.holds.has_free_hand(first) { grid.second_guest(gap) } else { first }
    toasts.show("{cast.name_of(busy)} has only two hands.", duration: 3s)
  }
}
