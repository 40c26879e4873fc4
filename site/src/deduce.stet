// Reasons as a person would: it takes one trial, lists the routes that the tingle could have taken,
// and marks whatever they all agree on. It never sees the secret, and it never guesses.
import ./clue { Clue, all_fit, leads_onward }
import ./grid { Gap, first_guest, gap_count, second_guest }
import ./holds { Holds }
import ./notes { Mark, Notes }
import ./trial { Trial, crosses_every_handhold, is_connected, more_holds_reach_more }

part proofs/deduce

// How hard to think about one trial: how many routes to keep in mind, and how many steps to take in
// looking for them.
pub data Effort { routes: Int, steps: Int }

// A route keeps the marks that were given, and accounts for the clue. The only handholds that it
// adds are between guests who jump.
pub spec fn is_route(route: Notes, clue: Clue, notes: Notes) -> Bool {
  route.builds_on(notes)
    and clue.is_settled_by(route)
    and adds_only_jumpers(route.holds, notes, clue.trial)
}

pub spec fn adds_only_jumpers(route: Holds, notes: Notes, trial: Trial) -> Bool {
  every gap: Gap {
    if route.has(gap) and not notes.holds.has(gap) {
      is_connected(route, trial, first_guest(gap)) and is_connected(route, trial, second_guest(gap))
    }
  }
}

// For any two of these, one has a handhold where the other has a cross.
pub spec fn are_exclusive(routes: [Notes]) -> Bool {
  every j in 0..routes.size {
    every i in 0..j { disagree(routes[i], routes[j]) }
  }
}

pub spec fn disagree(a: Notes, b: Notes) -> Bool {
  any gap: Gap {
    (a.holds.has(gap) and b.is_apart[gap]) or (a.is_apart[gap] and b.holds.has(gap))
  }
}

// Each way of adding to the notes that settles the clue, or none if that takes too much effort.
pub fn routes_for(clue: Clue, notes: Notes, effort: Effort) -> List<Notes>? {
  // No possibility is overlooked.
  claim if result is some(found) {
    every arrangement: Holds {
      if notes.allows(arrangement) and clue.fits(arrangement) { one_allows(found, arrangement) }
    }
  }

  // None is made up, and none is counted twice.
  claim if result is some(found) {
    (every route in found { is_route(route, clue, notes) }) and are_exclusive(found)
  }

  var routes = List<Notes>(), pending: List<Notes> = [notes]
  for _ in 0..effort.steps {
    invariant every arrangement: Holds {
      if notes.allows(arrangement) and clue.fits(arrangement) {
        one_allows(routes, arrangement) or one_allows(pending, arrangement)
      }
    }

    // A route is only kept once it settles the clue.
    invariant every route in routes { is_route(route, clue, notes) }
    invariant every route in pending { is_begun(route, notes, clue.trial) }
    invariant are_exclusive(routes) and are_exclusive(pending)
    invariant every found in routes {
      every other in pending { disagree(found, other) }
    }

    if routes.size > effort.routes { return none }
    route = pending.pop() else return routes
    match clue.judge(route) {
      :contradicted => continue
      :settled => routes.push(route)
      :turns_on(gap) => {
        (parted, joined) = (route.deciding(gap, false), route.deciding(gap, true))
        proof forks(route, gap, parted, joined, notes, clue.trial)
        pending.push(parted)
        pending.push(joined)
      }
    }
  }

  none
}

spec fn one_allows(routes: [Notes], arrangement: Holds) -> Bool {
  any route in routes { route.allows(arrangement) }
}

pub data Finding { gap: Gap, is_held: Bool }

pub fn Finding.mark(self) -> Mark {
  if @is_held { :held } else { :apart }
}

pub spec fn are_true(findings: [Finding], arrangement: Holds) -> Bool {
  every finding in findings { arrangement.has(finding.gap) == finding.is_held }
}

// Whether these are about gaps that are still open, with at most one for each.
pub spec fn are_news(findings: [Finding], notes: Notes) -> Bool {
  (every finding in findings { notes.is_open(finding.gap) }) and every j in 0..findings.size {
    every i in 0..j { findings[i].gap < findings[j].gap }
  }
}

// The open gaps on which every route agrees.
fn shared_by(routes: [Notes], notes: Notes) -> List<Finding> {
  claim every arrangement: Holds {
    if one_allows(routes, arrangement) { are_true(result, arrangement) }
  }

  claim are_news(result, notes)
  claim every route in routes { are_true(result, route.holds) }

  var findings = List<Finding>()
  for gap in 0..gap_count {
    invariant are_news(findings, notes) and every finding in findings { finding.gap < gap }

    if not notes.is_open(gap) { continue }
    if routes.all(route => route.holds.has(gap)) {
      findings.push(Finding { gap, is_held: true })
    } else if routes.all(route => not route.holds.has(gap) and not route.is_open(gap)) {
      findings.push(Finding { gap, is_held: false })
    }
  }

  findings
}

pub data Deduction { routes: List<Holds>, findings: List<Finding> }

// Whether these are the routes that the tingle could have taken, as a player would count them.
pub spec fn are_the_routes(routes: [Holds], clue: Clue, notes: Notes) -> Bool {
  are_real(routes, clue, notes) and are_distinct(routes) and are_all(routes, clue, notes)
}

pub spec fn are_real(routes: [Holds], clue: Clue, notes: Notes) -> Bool {
  every route in routes {
    notes.allows(route) and clue.fits(route) and adds_only_jumpers(route, notes, clue.trial)
  }
}

pub spec fn are_distinct(routes: [Holds]) -> Bool {
  every j in 0..routes.size {
    every i in 0..j { routes[i] != routes[j] }
  }
}

// Any arrangement that fits the marks and the clue has all the handholds of one of the routes.
pub spec fn are_all(routes: [Holds], clue: Clue, notes: Notes) -> Bool {
  every arrangement: Holds {
    if notes.allows(arrangement) and clue.fits(arrangement) {
      any route in routes { arrangement.includes(route) }
    }
  }
}

// What one clue adds to the notes. It's none if that's nothing, or takes too much effort.
pub fn deduce_from(clue: Clue, notes: Notes, effort: Effort) -> Deduction? {
  claim if result is some(deduction) {
    every arrangement: Holds {
      if notes.allows(arrangement) and clue.fits(arrangement) {
        are_true(deduction.findings, arrangement)
      }
    }
  }

  claim if result is some(deduction) {
    are_the_routes(deduction.routes, clue, notes)
      and (every route in deduction.routes { are_true(deduction.findings, route) })
      and deduction.findings.size > 0
      and are_news(deduction.findings, notes)
  }

  routes = try routes_for(clue, notes, effort)
  findings = shared_by(routes, notes)
  if routes.is_empty() or findings.is_empty() { return none }
  drawn = routes.map(route => route.holds)
  proof survive_drawing(routes, drawn, clue, notes)
  Deduction { routes: drawn, findings }
}

pub fn with_findings(notes: Notes, findings: [Finding]) -> Notes {
  claim every arrangement: Holds {
    if notes.allows(arrangement) and are_true(findings, arrangement) { result.allows(arrangement) }
  }

  var marked = notes
  for finding in findings {
    invariant every arrangement: Holds {
      if notes.allows(arrangement) and are_true(findings, arrangement) {
        marked.allows(arrangement)
      }
    }

    marked = marked.deciding(finding.gap, finding.is_held)
  }

  marked
}

// Goes round the clues until none has anything to add.
pub fn solve(clues: [Clue], notes: Notes, effort: Effort) -> Notes {
  // Whatever it marks is true of every arrangement that fits the clues.
  claim every arrangement: Holds {
    if notes.allows(arrangement) and all_fit(clues, arrangement) { result.allows(arrangement) }
  }

  var known = notes, next = 0, idle = 0
  while idle < clues.size {
    invariant every arrangement: Holds {
      if notes.allows(arrangement) and all_fit(clues, arrangement) { known.allows(arrangement) }
    }

    if deduce_from(clues[next], known, effort) is some(deduction) {
      known = with_findings(known, deduction.findings)
      idle = 0
    }

    idle += 1
    next = (next + 1) % clues.size
  }

  known
}
