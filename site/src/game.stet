// The state of one act as it's being played.
import widgets/toasts
import ./cast
import ./grid { Gap }
import ./groups
import ./notes { Mark, Notes }
import ./programme { Act }

pub helper game(act: Act) {
  pub live puzzle = act.puzzle()
  pub live crowd = @puzzle.crowd
  pub var notes = Notes(@crowd)
  pub live groups = groups.groups_in(@notes.holds, @crowd)

  pub fn mark(gap: Gap, mark: Mark) {
    if not @notes.set(gap, mark) { explain_refusal(gap) }
  }

  fn explain_refusal(gap: Gap) {
    first = grid.first_guest(gap)
    busy = if @notes.holds.has_free_hand(first) { grid.second_guest(gap) } else { first }
    toasts.show("{cast.name_of(busy)} has only two hands.", duration: 3s)
  }
}
