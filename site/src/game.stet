// The state of one act as it's being played.
import extra/undo
import widgets/toasts
import ./cast
import ./clue { Clue }
import ./grid { Gap }
import ./groups
import ./hint { Hint, hint_for }
import ./notes { Mark, Notes }
import ./programme { Act }
import ./progress
import ./replay { replay }
import ./sound
import ./trial { Trial }

const pause_between_trials = 400ms

pub helper game(act: Act) {
  pub live puzzle = act.puzzle()
  pub live crowd = @puzzle.crowd
  pub live attempt = progress.attempt_at(act)
  pub live notes = @attempt.notes(@crowd)
  pub live is_solved = @puzzle.is_solved_by(@notes.holds)
  pub live groups = groups.groups_in(@notes.holds, @crowd)

  // The trial that's on the stage, with what really happened in it.
  pub var trial: Trial = @puzzle.clues[0].trial
  pub live clue = Clue.observe(@trial, @puzzle.secret)

  // What would happen in it if the player's marks were right.
  pub live ripple = @trial.ripple(@notes.holds)

  pub live playback = replay(@ripple)

  pub fn stage_trial(trial: Trial) {
    stop_performing()
    @trial = trial
  }

  // Moves forward or back through the notebook, and wraps round at its ends.
  pub fn turn_page(by_pages: Int) {
    clues = @puzzle.clues
    at = clues.find(@clue) else 0
    stage_trial(clues[(at + by_pages).floor_mod(clues.size)].trial)
  }

  pub action perform(trials: List<Trial>) {
    restart if running

    for trial in trials {
      @trial = trial
      await @playback.run()
      await sleep(pause_between_trials)
    }
  }

  fn stop_performing() {
    perform.stop()
    @playback.reset()
  }

  // A hint stays while the player works through it, and goes when they do anything else.
  pub var hint: Hint? = none
  pub live hinted = if @hint is some(hint) { hint.outstanding(@notes) } else { [] }

  pub fn ask_for_hint() {
    @hint = hint_for(@puzzle, @notes)
    if @hint?.reason is some(:follows(index, _)) { stage_trial(@puzzle.clues[index].trial) }
  }

  pub fn take_hint() {
    if @hint is some(hint) { change_to(hint.taken(@notes)) }
  }

  pub fn dismiss_hint() { @hint = none }

  var history = undo.History<Notes>.new()
  pub live can_undo = @history.can_undo()
  pub live can_redo = @history.can_redo()
  pub live has_marks = @notes != Notes(@crowd)

  // Whether the latest step of the history belongs to a stroke that's still being drawn.
  var is_in_stroke = false

  // Otherwise Undo would erase what another tab has marked.
  task forget_history {
    restart on progress.outside_changes

    @history.clear()
    @hint = none
    @is_in_stroke = false
  }

  pub fn mark(gap: Gap, mark: Mark) {
    var marked = copy @notes
    if marked.set(gap, mark) { change_to(marked) } else { explain_refusal(gap) }
  }

  pub fn begin_stroke() { @is_in_stroke = false }

  // All the marks of one stroke are one step to undo.
  pub fn extend_stroke(gap: Gap, mark: Mark) {
    var marked = copy @notes
    if not marked.set(gap, mark) { return explain_refusal(gap) }
    if marked == @notes { return }
    if @is_in_stroke { keep(marked) } else { change_to(marked) }
    @is_in_stroke = true
  }

  pub fn clear() { change_to(Notes(@crowd)) }

  pub fn undo() {
    var earlier = copy @notes
    if @history.undo(edit earlier) { keep(earlier) }
  }

  pub fn redo() {
    var later = copy @notes
    if @history.redo(edit later) { keep(later) }
  }

  fn change_to(changed: Notes) {
    if changed == @notes { return }
    @history.record(@notes)
    keep(changed)
  }

  fn keep(changed: Notes) {
    stop_performing()
    @is_in_stroke = false
    if @hint is some(hint) and not hint.outlasts(@notes, changed, @crowd) { @hint = none }
    var updated = @attempt.with_notes(changed, @crowd)
    if @puzzle.is_solved_by(changed.holds) {
      updated.was_solved = true
      @hint = none
      sound.fanfare()
    }

    progress.save(act, updated)
  }

  fn explain_refusal(gap: Gap) {
    first = grid.first_guest(gap)
    busy = if @notes.holds.has_free_hand(first) { grid.second_guest(gap) } else { first }
    toasts.show("{cast.name_of(busy)} has only two hands.", duration: 3s)
  }
}
