// The next step for a player who's stuck.
import ./deduce { Effort, Finding, are_true }
import ./grid { Crowd, Gap, gap_count }
import ./holds { Holds }
import ./notes { Notes }
import ./puzzle { Puzzle }

// This is well above what any act is composed for.
const effort = Effort { routes: 12, steps: 2000 }

pub type Reason = mistake | follows(clue_index: Int, routes: List<Holds>) | given_away

pub data Hint { reason: Reason, findings: List<Finding> }

pub fn hint_for(puzzle: Puzzle, notes: Notes) -> Hint? {
  // A hint never misleads, whatever the player has marked.
  claim if result is some(hint) { are_true(hint.findings, puzzle.secret) }

  // It speaks of a mistake just when there is one.
  claim (result is some(hint) and hint.reason == :mistake) == not notes.allows(puzzle.secret)

  // There's always one until the act is solved.
  claim if result is none { notes.holds == puzzle.secret }

  secret = puzzle.secret
  if first_mistake(notes, secret) is some(gap) {
    return Hint { reason: :mistake, findings: [Finding { gap, is_held: secret.has(gap) }] }
  }

  gap = try first_missing(notes, secret)
  easiest_step(puzzle, notes)
    else Hint { reason: :given_away, findings: [Finding { gap, is_held: true }] }
}

fn first_mistake(notes: Notes, secret: Holds) -> Gap? {
  claim (result is none) == notes.allows(secret)

  for gap in 0..gap_count {
    wrong_mark = if secret.has(gap) { notes.is_apart[gap] } else { notes.holds.has(gap) }
    if wrong_mark { return gap }
  }

  none
}

fn first_missing(notes: Notes, secret: Holds) -> Gap? {
  for gap in 0..gap_count {
    if secret.has(gap) and not notes.holds.has(gap) { return gap }
  }

  none
}

// The deduction that has the fewest routes to keep in mind.
fn easiest_step(puzzle: Puzzle, notes: Notes) -> Hint? {
  claim if result is some(hint) {
    hint.reason != :mistake
      and if notes.allows(puzzle.secret) { are_true(hint.findings, puzzle.secret) }
  }

  var easiest: Hint? = none, fewest = Int.max_value()
  for i, clue in puzzle.clues {
    deduction = deduce.deduce_from(clue, notes, effort) else continue
    if deduction.routes.size >= fewest { continue }
    fewest = deduction.routes.size
    routes = deduction.routes.map(route => route.holds)
    easiest = Hint { reason: :follows(i, routes), findings: deduction.findings }
  }

  easiest
}

// What the player has still to mark. A cross is left out if the hint's handholds would fill the
// hands beside it anyway.
pub fn Hint.outstanding(self, notes: Notes) -> List<Finding> {
  if @reason == :mistake {
    return @findings.filter(
      finding => notes.mark_at(finding.gap) == if finding.is_held { :apart } else { :held }
    )
  }

  joined = deduce.with_findings(notes, @findings.filter(finding => finding.is_held))
  @findings.filter(finding => {
    is_marked_held = notes.holds.has(finding.gap)
    if finding.is_held { not is_marked_held } else { is_marked_held or joined.is_open(finding.gap) }
  })
}

// A hint is only worth showing while there's more of it to mark, and nothing else has changed.
pub fn Hint.outlasts(self, before: Notes, after: Notes, crowd: Crowd) -> Bool {
  changed = crowd.gaps().filter(gap => before.mark_at(gap) != after.mark_at(gap))
  changed.all(gap => @findings.any(finding => finding.gap == gap))
    and not @outstanding(after).is_empty()
}

// The notes once the hint is taken. Crosses go first, since they may free a hand.
pub fn Hint.taken(self, notes: Notes) -> Notes {
  var marked = notes
  for finding in @outstanding(notes).sorted_by(finding => finding.is_held) {
    marked.set(
      finding.gap,
      if @reason == :mistake { :blank } else if finding.is_held { :held } else { :apart },
    )
  }

  marked
}
