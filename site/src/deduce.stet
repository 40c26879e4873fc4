// Reasons as a person would: it takes one trial, lists the routes that the tingle could have taken,
// and marks whatever they all agree on. It never sees the secret, and it never guesses.
import ./clue { Clue, all_fit }
import ./grid { Gap }
import ./holds { Holds }
import ./notes { Notes }

// How hard to think about one trial: how many routes to keep in mind, and how many steps to take in
// looking for them.
pub data Effort { routes: Int, steps: Int }

// Each way of adding to the notes that settles the clue, or none if that takes too much effort.
pub fn routes_for(clue: Clue, notes: Notes, effort: Effort) -> List<Notes>? {
  // No possibility is overlooked.
  claim if result is some(found) {
    every arrangement: Holds {
      if notes.allows(arrangement) and clue.fits(arrangement) { one_allows(found, arrangement) }
    }
  }

  var routes = List<Notes>(), pending: List<Notes> = [notes]
  for _ in 0..effort.steps {
    invariant every arrangement: Holds {
      if notes.allows(arrangement) and clue.fits(arrangement) {
        one_allows(routes, arrangement) or one_allows(pending, arrangement)
      }
    }

    if routes.size > effort.routes { return none }
    route = pending.pop() else return routes
    match clue.judge(route) {
      :contradicted => continue
      :settled => routes.push(route)
      :turns_on(gap) => {
        pending.push(route.deciding(gap, false))
        pending.push(route.deciding(gap, true))
      }
    }
  }

  none
}

spec fn one_allows(routes: [Notes], arrangement: Holds) -> Bool {
  any route in routes { route.allows(arrangement) }
}

pub data Finding { gap: Gap, is_held: Bool }

pub spec fn are_true(findings: [Finding], arrangement: Holds) -> Bool {
  every finding in findings { arrangement.has(finding.gap) == finding.is_held }
}

// The open gaps on which every route agrees.
fn shared_by(routes: [Notes], notes: Notes) -> List<Finding> {
  claim every arrangement: Holds {
    if one_allows(routes, arrangement) { are_true(result, arrangement) }
  }

  var findings = List<Finding>()
  for gap in notes.open_gaps() {
    if routes.all(route => route.holds.has(gap)) {
      findings.push(Finding { gap, is_held: true })
    } else if routes.all(route => not route.holds.has(gap) and not route.is_open(gap)) {
      findings.push(Finding { gap, is_held: false })
    }
  }

  findings
}

pub data Deduction { routes: List<Notes>, findings: List<Finding> }

// What one clue adds to the notes. It's none if that's nothing, or takes too much effort.
pub fn deduce_from(clue: Clue, notes: Notes, effort: Effort) -> Deduction? {
  claim if result is some(deduction) {
    every arrangement: Holds {
      if notes.allows(arrangement) and clue.fits(arrangement) {
        are_true(deduction.findings, arrangement)
      }
    }
  }

  routes = try routes_for(clue, notes, effort)
  findings = shared_by(routes, notes)
  if routes.is_empty() or findings.is_empty() { return none }
  Deduction { routes, findings }
}

pub fn with_findings(notes: Notes, findings: [Finding]) -> Notes {
  claim every arrangement: Holds {
    if notes.allows(arrangement) and are_true(findings, arrangement) { result.allows(arrangement) }
  }

  var marked = notes
  for finding in findings {
    invariant every arrangement: Holds {
      if notes.allows(arrangement) and are_true(findings, arrangement) {
        marked.allows(arrangement)
      }
    }

    marked = marked.deciding(finding.gap, finding.is_held)
  }

  marked
}

// Goes round the clues until none has anything to add.
pub fn solve(clues: [Clue], notes: Notes, effort: Effort) -> Notes {
  // Whatever it marks is true of every arrangement that fits the clues.
  claim every arrangement: Holds {
    if notes.allows(arrangement) and all_fit(clues, arrangement) { result.allows(arrangement) }
  }

  var known = notes, next = 0, idle = 0
  while idle < clues.size {
    invariant every arrangement: Holds {
      if notes.allows(arrangement) and all_fit(clues, arrangement) { known.allows(arrangement) }
    }

    if deduce_from(clues[next], known, effort) is some(deduction) {
      known = with_findings(known, deduction.findings)
      idle = 0
    }

    idle += 1
    next = (next + 1) % clues.size
  }

  known
}
