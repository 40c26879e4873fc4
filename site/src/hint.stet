// The next step for a player who's stuck.
import ./deduce { Effort, Finding, are_news, are_the_routes, are_true }
import ./grid { Crowd, Gap, gap_count }
import ./holds { Holds }
import ./notes { Mark, Notes }
import ./puzzle { Puzzle }
import ./worksheet { Letter, Worksheet, right_pencil_fits }

part hint/marking

// This is well above what any act is composed for.
const effort = Effort { routes: 12, steps: 2000 }

pub type Reason = mistake | follows(clue_index: Int, routes: List<Holds>) | given_away

pub data Hint { reason: Reason, findings: List<Finding> }

// If a hint draws routes, they're those of the trial that it names, and they all bear it out.
pub spec fn Hint.is_well_argued(self, puzzle: Puzzle, notes: Notes) -> Bool {
  if @reason is :follows(index, routes) {
    0 <= index < puzzle.clues.size
      and are_the_routes(routes, puzzle.clues[index], notes)
      and every route in routes { are_true(@findings, route) }
  }
}

pub fn hint_for(puzzle: Puzzle, notes: Notes) -> Hint? {
  // A hint never misleads, whatever the player has marked.
  claim if result is some(hint) { are_true(hint.findings, puzzle.secret) }

  // It speaks of a mistake just when there is one.
  claim (result is some(hint) and hint.reason == :mistake) == not notes.allows(puzzle.secret)

  // There's always one until the act is solved.
  claim (result is none) == (notes.holds == puzzle.secret)

  claim if result is some(hint) { hint.is_well_argued(puzzle, notes) }

  // It's about a wrong mark, or else about gaps that are still open.
  claim if result is some(hint) {
    hint.findings.size > 0
      and if hint.reason == :mistake {
        every finding in hint.findings { is_denied(finding, notes) }
      } else {
        are_news(hint.findings, notes)
      }
  }

  secret = puzzle.secret
  if first_mistake(notes, secret) is some(gap) {
    return Hint { reason: :mistake, findings: [Finding { gap, is_held: secret.has(gap) }] }
  }

  gap = try first_missing(notes, secret)
  easiest_step(puzzle, notes)
    else Hint { reason: :given_away, findings: [Finding { gap, is_held: true }] }
}

fn first_mistake(notes: Notes, secret: Holds) -> Gap? {
  claim (result is none) == notes.allows(secret)
  claim if result is some(gap) { is_wrong_at(gap, notes, secret) }

  for gap in 0..gap_count {
    wrong_mark = if secret.has(gap) { notes.is_apart[gap] } else { notes.holds.has(gap) }
    if wrong_mark { return gap }
  }

  none
}

fn first_missing(notes: Notes, secret: Holds) -> Gap? {
  for gap in 0..gap_count {
    if secret.has(gap) and not notes.holds.has(gap) { return gap }
  }

  none
}

// The deduction that has the fewest routes to keep in mind.
fn easiest_step(puzzle: Puzzle, notes: Notes) -> Hint? {
  claim if result is some(hint) {
    hint.reason != :mistake
      and if notes.allows(puzzle.secret) { are_true(hint.findings, puzzle.secret) }
  }

  claim if result is some(hint) {
    hint.is_well_argued(puzzle, notes) and hint.findings.size > 0 and are_news(hint.findings, notes)
  }

  var easiest: Hint? = none, fewest = Int.max_value()
  for i, clue in puzzle.clues {
    deduction = deduce.deduce_from(clue, notes, effort) else continue
    if deduction.routes.size >= fewest { continue }
    fewest = deduction.routes.size
    easiest = Hint { reason: :follows(i, deduction.routes), findings: deduction.findings }
  }

  easiest
}

// A hint is taken in ink. The suppositions stay open, unless that wins the act.
pub fn Hint.taken_on(self, sheet: Worksheet, puzzle: Puzzle) -> Worksheet {
  // The ink comes out the same whatever is in pencil.
  claim result.ink == @taken(sheet.ink)
  claim if result.ink.holds == puzzle.secret {
    every letter: Letter { not result.is_open(letter) }
  } else {
    result.keeps_pencil_of(sheet)
  }

  // A true hint costs a supposition that was right none of its marks, and leaves it right.
  claim every letter: Letter {
    before = sheet.notes(letter)
    if result.is_open(letter)
        and are_true(@findings, puzzle.secret)
        and before.allows(puzzle.secret) {
      result.notes(letter).builds_on(before) and result.notes(letter).allows(puzzle.secret)
    }
  }

  ink = @taken(sheet.ink)
  if puzzle.is_solved_by(ink.holds) { return Worksheet(ink) }
  taken = sheet.with_ink(ink)
  prove every letter: Letter {
    before = sheet.notes(letter)
    if are_true(@findings, puzzle.secret) and before.allows(puzzle.secret) {
      taken.notes(letter).builds_on(before) and taken.notes(letter).allows(puzzle.secret)
    }
  } by {
    right_pencil_fits(sheet, taken, letter, puzzle.secret)
  }

  taken
}

// Each hint circles something, and taking it marks all of that. It only ever corrects the notes, so
// hints lead to the secret from anywhere.
pub proof fn every_hint_helps(puzzle: Puzzle, notes: Notes) {
  claim if hint_for(puzzle, notes) returns some(hint) {
    not hint.outstanding(notes).is_empty()
      and hint.taken(notes) != notes
      and only_corrects(hint.findings, notes, hint.taken(notes), puzzle.secret)
      and hint.outstanding(hint.taken(notes)).is_empty()
  }
}
