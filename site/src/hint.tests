import ./notes { Mark }
import ./programme { Act, Room }

// Takes hints until there are none, and returns their reasons.
fn follow_hints(puzzle: Puzzle, start: Notes) -> List<Reason> {
  var notes = start, reasons = List<Reason>()
  while hint_for(puzzle, notes) is some(hint) {
    expect not hint.outstanding(notes).is_empty()
    notes = hint.taken(notes)
    expect hint.outstanding(notes).is_empty()
    reasons.push(hint.reason)
    expect reasons.size <= 2 * gap_count
  }

  expect puzzle.is_solved_by(notes.holds)
  reasons
}

test "every act can be solved by reasoning alone, with at most six routes to a step" {
  set_time_limit(120s)
  for act in each(Room.lessons, Room.parlor, Room.salon, Room.hall).acts() {
    puzzle = act.puzzle()
    for reason in follow_hints(puzzle, Notes(puzzle.crowd)) {
      expect reason is :follows(_, routes) and routes.size <= 6
    }
  }
}

const parlor = Act { room: :parlor, number: 1 }.puzzle()

test "hints lead out of any muddle" (marks: List<(Gap, Mark)>) {
  var notes = Notes(parlor.crowd)
  for (gap, mark) in marks {
    if parlor.crowd.has_gap(gap) { notes.set(gap, mark) }
  }

  expect not follow_hints(parlor, notes).has(:given_away)
}
