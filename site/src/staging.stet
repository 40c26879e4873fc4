// Which trial is on the stage, and its replay. Staging or replaying one ends any call.
import ./calling { calling }
import ./editor { editor }
import ./grid { Guest }
import ./replay { replay }
import ./trial { Trial }

const pause_between_trials = 400ms

pub helper staging(marking: editor, calls: calling) {
  // The trial that's on the stage, with what really happened in it. That may not be the chosen one,
  // since a trial that's just for fun has to go once the act is no longer solved.
  var chosen_trial: Trial = calls.clues[0].trial
  pub live clue = calls.logbook.on_stage(@chosen_trial, marking.ink.holds)
  pub live trial = @clue.trial

  // What would happen in it if the player's marks were right.
  pub live ripple = @trial.ripple(marking.notes.holds)

  pub live playback = replay(@ripple)

  pub live shown_absent = if calls.call is none { @trial.absent } else { none }

  pub fn shows_jumping(guest: Guest) -> Bool {
    calls.call is none and @playback.shown.reaches(guest)
  }

  pub fn show(trial: Trial) {
    stop()
    @chosen_trial = trial
  }

  // Moves forward or back through the notebook, and wraps round at its ends. A trial that's just
  // for fun has no card, and counts as lying between the last and the first.
  pub fn turn_page(by_pages: Int) {
    at = calls.clues.find(@clue) else if by_pages > 0 { -1 } else { 0 }
    show(calls.clues[(at + by_pages).floor_mod(calls.clues.size)].trial)
  }

  // If a trial that was just for fun has had to go, this stops the next win from bringing it back.
  pub fn forget_displaced_trial() { @chosen_trial = @trial }

  pub action perform(trials: List<Trial>) {
    restart if running

    calls.cancel()
    for trial in trials {
      @chosen_trial = trial
      await @playback.run()
      await sleep(pause_between_trials)
    }
  }

  // Ends any replay or call, so that the stage shows how its trial ends.
  pub fn stop() {
    perform.stop()
    @playback.reset()
    calls.cancel()
  }
}
