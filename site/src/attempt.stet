// What's saved of someone's work on one act.
import json { Json }
import ./grid { Crowd, Gap }
import ./logbook { Logbook }
import ./notes { Notes }
import ./puzzle { Puzzle }
import ./trial { Trial }

pub data Attempt {
  held: List<Gap> = [],
  apart: List<Gap> = [],
  own_trials: List<Trial> = [],
  was_solved: Bool = false,
}

pub Attempt is Json

// Saved text may have been edited, so each mark goes through the same rules as a click.
pub fn Attempt.notes(self, crowd: Crowd) -> Notes {
  var notes = Notes(crowd)
  for gap in @apart { notes.set(gap, :apart) }
  for gap in @held {
    if crowd.has_gap(gap) { notes.set(gap, :held) }
  }

  notes
}

pub fn Attempt.with_notes(take self, notes: Notes, crowd: Crowd) -> Attempt {
  apart = crowd.gaps().filter(gap => notes.mark_at(gap) == :apart)
  Attempt { ..self, held: notes.holds.gaps(), apart }
}

pub fn Attempt.logbook(self, puzzle: Puzzle) -> Logbook { Logbook(puzzle, @own_trials) }

// Returns whether the player may now see the trial.
pub fn Attempt.call(edit self, trial: Trial, puzzle: Puzzle) -> Bool {
  // No call is ever given back, and the marks are left alone.
  claim every extra in (old self).logbook(puzzle).extras { @own_trials.has(extra) }
  claim identical(self, Attempt { ..old self, own_trials: @own_trials })
  claim @own_trials.size <= 3

  var logbook = @logbook(puzzle)
  is_shown = logbook.call(trial)
  @own_trials = logbook.extras
  is_shown
}
