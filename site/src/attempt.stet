// What's saved of someone's work on one act.
import json { Json }
import ./grid { Crowd, Gap, gap_count }
import ./logbook { Logbook }
import ./notes { Mark, Notes }
import ./puzzle { Puzzle }
import ./trial { Trial }
import ./worksheet { Letter, Pencil, Worksheet, is_overlay, letter_count }

// One supposition's pencil marks.
pub data Supposition { held: List<Gap>, apart: List<Gap> }
pub Supposition is Json

pub data Attempt {
  held: List<Gap> = [],
  apart: List<Gap> = [],
  own_trials: List<Trial> = [],
  was_solved: Bool = false,
  // There's a place for each letter, from A to F.
  suppositions: [Supposition?; letter_count] = [none; letter_count],
}

pub Attempt is Json

// Whether this lists just the marks that this ink has inside the crowd.
pub spec fn Attempt.records(self, ink: Notes, crowd: Crowd) -> Bool {
  every gap: Gap {
    if crowd.has_gap(gap) {
      @held.has(gap) == ink.holds.has(gap) and @apart.has(gap) == ink.is_apart[gap]
    }
  }
}

pub fn Attempt.has_marks(self) -> Bool {
  not (@held.is_empty() and @apart.is_empty())
    or @suppositions.any(
      it => it is some(saved) and not (saved.held.is_empty() and saved.apart.is_empty())
    )
}

// Saved text may have been edited, so each mark goes through the same rules as a click.
pub fn Attempt.ink(self, crowd: Crowd) -> Notes {
  // Whatever was saved, no handhold can be made or suggested outside the crowd.
  claim every gap: Gap { crowd.has_gap(gap) or result.mark_at(gap) == :apart }

  // Marks are read back as they were saved.
  claim every saved: Notes, gap: Gap {
    if @records(saved, crowd) and crowd.has_gap(gap) { result.mark_at(gap) == saved.mark_at(gap) }
  }

  var ink = Notes(crowd)
  for at, gap in @apart {
    invariant every other: Gap {
      ink.mark_at(other)
        == if crowd.has_gap(other) and not @apart[..at].has(other) {
          Mark.blank
        } else {
          Mark.apart
        }
    }

    ink.set(gap, :apart)
  }

  for at, gap in @held {
    invariant every other: Gap { crowd.has_gap(other) or ink.mark_at(other) == :apart }
    invariant every saved: Notes, other: Gap {
      if @records(saved, crowd) and crowd.has_gap(other) {
        ink.holds.has(other) == @held[..at].has(other)
          and ink.is_apart[other] == saved.is_apart[other]
      }
    }

    prove every saved: Notes {
      if @records(saved, crowd) { saved.holds.includes(ink.holds) }
    }

    if crowd.has_gap(gap) { ink.set(gap, :held) }
  }

  ink
}

spec fn Supposition.lists(self, pencil: Pencil) -> Bool {
  every gap: Gap {
    @held.has(gap) == (pencil[gap] == :held) and @apart.has(gap) == (pencil[gap] == :apart)
  }
}

// This is none if a gap is listed as both a handhold and a cross.
fn Supposition.pencil(self) -> Pencil? {
  claim if result is some(pencil) {
    @lists(pencil)
  } else {
    any gap: Gap { @held.has(gap) and @apart.has(gap) }
  }

  var pencil = [Mark.blank; gap_count]
  for gap in 0..gap_count {
    if @held.has(gap) and @apart.has(gap) { return none }
    pencil[gap] = if @held.has(gap) { :held } else if @apart.has(gap) { :apart } else { :blank }
  }

  pencil
}

fn Supposition.of(pencil: Pencil) -> Supposition {
  claim result.lists(pencil)

  var held = List<Gap>(), apart = List<Gap>()
  for gap in 0..gap_count {
    if pencil[gap] == :held { held.push(gap) }
    if pencil[gap] == :apart { apart.push(gap) }
  }

  Supposition { held, apart }
}

// Whether this lists just what the worksheet has in pencil under that letter.
spec fn is_saved_from(saved: Supposition?, sheet: Worksheet, letter: Letter) -> Bool {
  match sheet.pencil(letter) {
    some(pencil) => saved is some(it) and it.lists(pencil)
    none => saved is none
  }
}

// The ink, with each saved supposition that fits it.
pub fn Attempt.worksheet(self, puzzle: Puzzle) -> Worksheet {
  // No supposition, however damaged, costs any ink.
  claim result.ink == @ink(puzzle.crowd)

  // A solved act has none.
  claim every letter: Letter {
    result.ink.holds != puzzle.secret or not result.is_open(letter)
  }

  // Otherwise each one is read back as it was saved, whatever has become of the others.
  claim every saved: Worksheet, letter: Letter {
    if saved.ink == result.ink
        and saved.ink.holds != puzzle.secret
        and is_saved_from(@suppositions[letter], saved, letter) {
      result.supposed[letter] == saved.supposed[letter]
    }
  }

  var sheet = Worksheet(@ink(puzzle.crowd))
  if puzzle.is_solved_by(sheet.ink.holds) { return sheet }
  spec ink = sheet.ink
  for letter in 0..letter_count {
    invariant sheet.ink == ink
      and every other: Letter { other < letter or not sheet.is_open(other) }
    invariant every saved: Worksheet, other: Letter {
      if other < letter and saved.ink == ink and is_saved_from(@suppositions[other], saved, other) {
        sheet.supposed[other] == saved.supposed[other]
      }
    }

    if @suppositions[letter] is some(listed) and listed.pencil() is some(pencil) {
      prove every saved: Worksheet {
        if is_saved_from(listed, saved, letter) {
          is_overlay(saved.notes(letter), saved.ink, pencil)
        }
      }

      sheet.restore(letter, pencil)
    }
  }

  sheet
}

// Lists these marks in place of its own. merge.stet works out which marks to save.
pub fn Attempt.with_marks(self, sheet: Worksheet, crowd: Crowd) -> Attempt {
  claim result.records(sheet.ink, crowd)
  claim every letter: Letter { is_saved_from(result.suppositions[letter], sheet, letter) }

  // Marking neither gives back a call nor forgets a win.
  claim result.own_trials == @own_trials and result.was_solved == @was_solved

  apart = crowd.gaps().filter(gap => sheet.ink.mark_at(gap) == :apart)
  Attempt { ..copy self, held: sheet.ink.holds.gaps(), apart, suppositions: suppositions_of(sheet) }
}

fn suppositions_of(sheet: Worksheet) -> [Supposition?; letter_count] {
  claim every letter: Letter { is_saved_from(result[letter], sheet, letter) }

  var saved: [Supposition?; letter_count] = [none; letter_count]
  for letter in 0..letter_count {
    saved[letter] = sheet.pencil(letter).map(pencil => Supposition.of(pencil))
  }

  saved
}

pub fn Attempt.logbook(self, puzzle: Puzzle) -> Logbook {
  claim result.puzzle == puzzle and every trial in result.extras { @own_trials.has(trial) }
  claim every saved: Logbook {
    if saved.puzzle == puzzle and saved.extras == @own_trials { result.extras == saved.extras }
  }

  Logbook(puzzle, @own_trials)
}

// Returns whether the player may now see the trial.
pub fn Attempt.call(edit self, trial: Trial, puzzle: Puzzle) -> Bool {
  // No call is ever given back, and the marks are left alone.
  claim every extra in (old self).logbook(puzzle).extras { @own_trials.has(extra) }
  claim identical(self, Attempt { ..old self, own_trials: @own_trials })

  // What's saved is read back whole, and a call isn't refused while there's one left.
  claim @own_trials.size <= 3 and @logbook(puzzle).extras == @own_trials
  claim result or not trial.is_among(puzzle.crowd) or (old self).logbook(puzzle).extras.size == 3

  // A trial is shown just when it's one of the puzzle's, or has been saved as a call.
  claim result == (@own_trials.has(trial) or any clue in puzzle.clues { clue.trial == trial })

  var logbook = @logbook(puzzle)
  is_shown = logbook.call(trial)
  @own_trials = logbook.extras
  is_shown
}
