// Changes the player's marks, and remembers how to change them back.
import extra/undo
import widgets/toasts
import ./cast
import ./grid { Crowd, Gap }
import ./notes { Mark, Notes }
import ./programme { Act }
import ./progress

// The marks live in what's saved, so whoever hears `on.write` has to save them.
// `on.outside_change` runs when another tab has changed them.
pub helper editor(act: Act, crowd: Crowd, on.write: Notes, on.outside_change) {
  pub live notes = progress.attempt_at(act).notes(crowd)
  pub live mark_count = @notes.count_marks(crowd)

  var history = undo.History<Notes>.new()
  pub live can_undo = @history.can_undo()
  pub live can_redo = @history.can_redo()

  // Whether the latest step of the history belongs to a stroke that's still being drawn.
  var is_in_stroke = false

  // What the marks would be if no other tab had changed them.
  var expected = @notes

  // Otherwise Undo would erase what another tab has marked.
  task forget_history {
    run while @notes != @expected

    @history.clear()
    @is_in_stroke = false
    @expected = @notes
    on.outside_change()
  }

  pub fn mark(gap: Gap, mark: Mark) {
    begin_stroke()
    extend_stroke(gap, mark)
  }

  pub fn begin_stroke() { @is_in_stroke = false }

  // All the marks of one stroke are one step to undo.
  pub fn extend_stroke(gap: Gap, mark: Mark) {
    var marked = copy @notes
    if not marked.set(gap, mark) { return explain_refusal(gap) }
    if marked == @notes { return }
    if @is_in_stroke { write(marked) } else { change_to(marked) }
    @is_in_stroke = true
  }

  pub fn change_to(changed: Notes) {
    if changed == @notes { return }
    @history.record(@notes)
    write(changed)
  }

  pub fn clear() { change_to(Notes(crowd)) }

  pub fn undo() {
    var earlier = copy @notes
    if @history.undo(edit earlier) { write(earlier) }
  }

  pub fn redo() {
    var later = copy @notes
    if @history.redo(edit later) { write(later) }
  }

  fn write(changed: Notes) {
    @is_in_stroke = false
    @expected = changed
    on.write(changed)
  }

  fn explain_refusal(gap: Gap) {
    first = grid.first_guest(gap)
    busy = if @notes.holds.has_free_hand(first) { grid.second_guest(gap) } else { first }
    toasts.show("{cast.name_of(busy)} has only two hands.", duration: 3s)
  }
}
