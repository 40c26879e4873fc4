// The trials whose results the player has been told: the puzzle's own, and the extras that they've
// called. There's no way to make a logbook that breaks the rules below.
import ./clue { Clue, all_fit }
import ./holds { Holds }
import ./puzzle { Puzzle }
import ./trial { Trial }

const max_extras = 3

pub type Logbook { pub readonly puzzle: Puzzle, pub readonly extras: List<Trial> }
  // There are three calls to an act.
  claim @extras.size <= 3

  // An extra names only the crowd's own guests, and repeats no other trial.
  claim every trial in @extras {
    trial.is_among(@puzzle.crowd) and not is_set_by(@puzzle, trial)
  }
  claim every j in 0..@extras.size {
    every i in 0..j { @extras[i] != @extras[j] }
  }

fn is_set_by(puzzle: Puzzle, trial: Trial) -> Bool { puzzle.clues.any(clue => clue.trial == trial) }

// Saved text may have been edited, so each trial goes through the same rules as a call.
pub fn Logbook.new(puzzle: Puzzle, saved: [Trial]) -> Logbook {
  claim result.puzzle == puzzle and every trial in result.extras { saved.has(trial) }

  // One is only left out if it names an outsider, or the calls have run out.
  claim every trial in saved {
    result.has(trial) or not trial.is_among(puzzle.crowd) or result.extras.size == 3
  }

  // What a logbook saved is read back whole, and in order.
  claim every earlier: Logbook {
    if earlier.puzzle == puzzle and earlier.extras == saved { result.extras == saved }
  }

  var logbook = Logbook { puzzle, extras: [] }
  for at, trial in saved {
    invariant every i in 0..at {
      logbook.has(saved[i]) or not saved[i].is_among(puzzle.crowd) or logbook.extras.size == 3
    }

    invariant every earlier: Logbook {
      if earlier.puzzle == puzzle and earlier.extras == saved { logbook.extras == saved[..at] }
    }

    logbook.call(trial)
  }

  logbook
}

pub fn Logbook.has(self, trial: Trial) -> Bool {
  claim result == (@extras.has(trial) or any clue in @puzzle.clues { clue.trial == trial })

  is_set_by(@puzzle, trial) or @extras.has(trial)
}

pub fn Logbook.calls_left(self) -> Int {
  claim result + @extras.size == 3

  max_extras - @extras.size
}

// Returns whether the player may now see the trial. One that's already here costs nothing.
pub fn Logbook.call(edit self, trial: Trial) -> ignorable Bool {
  spec is_granted = old (not @has(trial) and trial.is_among(@puzzle.crowd) and @extras.size < 3)
  claim @extras == if is_granted { old @extras + [trial] } else { old @extras }
  claim identical(@puzzle, old @puzzle) and result == @has(trial)

  if @has(trial) { return true }
  if @calls_left() == 0 or not trial.is_among(@puzzle.crowd) { return false }
  @extras.push(trial)
  true
}

// Each trial with its result, beginning with the puzzle's own.
pub fn Logbook.clues(self) -> List<Clue> {
  claim result.map(clue => clue.trial) == @puzzle.clues.map(clue => clue.trial) + @extras

  // The extras are run on the same handholds as the rest.
  claim all_fit(result, @puzzle.secret)

  @puzzle.clues + @extras.map(trial => Clue.observe(trial, @puzzle.secret))
}

// What the stage shows when the player has chosen this trial, and has made this guess.
pub fn Logbook.on_stage(self, chosen_trial: Trial, guess: Holds) -> Clue {
  // Until the act is solved, it gives away no result that isn't in the logbook.
  claim guess == @puzzle.secret or @has(result.trial)

  claim if guess == @puzzle.secret or @has(chosen_trial) { result.trial == chosen_trial }
  claim result.fits(@puzzle.secret)

  is_allowed = @has(chosen_trial) or @puzzle.is_solved_by(guess)
  if is_allowed { Clue.observe(chosen_trial, @puzzle.secret) } else { @puzzle.clues[0] }
}
