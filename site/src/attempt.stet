// What's saved of someone's work on one act.
import json { Json }
import ./grid { Crowd, Gap }
import ./notes { Notes }
import ./trial { Trial }

pub data Attempt {
  held: List<Gap> = [],
  apart: List<Gap> = [],
  own_trials: List<Trial> = [],
  was_solved: Bool = false,
}

pub Attempt is Json

// Saved text may have been edited, so each mark goes through the same rules as a click.
pub fn Attempt.notes(self, crowd: Crowd) -> Notes {
  var notes = Notes(crowd)
  for gap in @apart { notes.set(gap, :apart) }
  for gap in @held {
    if crowd.has_gap(gap) { notes.set(gap, :held) }
  }

  notes
}

pub fn Attempt.with_notes(self, notes: Notes, crowd: Crowd) -> Attempt {
  apart = crowd.gaps().filter(gap => notes.mark_at(gap) == :apart)
  Attempt { ..self, held: notes.holds.gaps(), apart }
}
