// The state of one act as it's being played.
import widgets/toasts
import ./cast
import ./clue { Clue }
import ./grid { Gap }
import ./groups
import ./notes { Mark, Notes }
import ./programme { Act }
import ./replay { replay }
import ./trial { Trial }

pub helper game(act: Act) {
  pub live puzzle = act.puzzle()
  pub live crowd = @puzzle.crowd
  pub var notes = Notes(@crowd)
  pub live groups = groups.groups_in(@notes.holds, @crowd)

  // The trial that's on the stage, with what really happened in it.
  pub var trial: Trial = @puzzle.clues[0].trial
  pub live clue = Clue.observe(@trial, @puzzle.secret)

  // What would happen in it if the player's marks were right.
  pub live ripple = @trial.ripple(@notes.holds)

  pub live playback = replay(@ripple)

  pub fn stage_trial(trial: Trial) {
    @playback.stop()
    @trial = trial
  }

  pub fn mark(gap: Gap, mark: Mark) {
    @playback.stop()
    if not @notes.set(gap, mark) { explain_refusal(gap) }
  }

  fn explain_refusal(gap: Gap) {
    first = grid.first_guest(gap)
    busy = if @notes.holds.has_free_hand(first) { grid.second_guest(gap) } else { first }
    toasts.show("{cast.name_of(busy)} has only two hands.", duration: 3s)
  }
}
