// Calling a trial of one's own, and the notebook that such trials are added to.
import ./grid { Guest }
import ./programme { Act }
import ./progress
import ./puzzle { Puzzle }
import ./trial { Trial }

// How far the player has got in calling a trial.
pub type Call = choosing_source | choosing_absent(source: Guest)

// `on.begin` runs just before the first question, and `on.grant` once a trial may be seen.
pub helper calling(act: Act, puzzle: Puzzle, on.begin, on.grant: Trial) {
  // The notebook has the puzzle's own trials, and then any that the player has called.
  pub live logbook = progress.attempt_at(act).logbook(puzzle)
  pub live calls_left = @logbook.calls_left()
  pub live clues = @logbook.clues()

  pub var call: Call? = none

  pub fn begin() {
    on.begin()
    @call = :choosing_source
  }

  pub fn choose(guest: Guest) {
    call_so_far = copy @call else return
    match call_so_far {
      :choosing_source => @call = :choosing_absent(guest)
      :choosing_absent(source) => if guest != source { finish(Trial { source, absent: guest }) }
    }
  }

  pub fn finish(trial: Trial) {
    cancel()
    if progress.save_call(act, puzzle, trial) { on.grant(trial) }
  }

  pub fn cancel() { @call = none }
}
