import ./notes { Mark }
import ./programme { Act, Room }

// Takes hints until there are none, and returns their reasons.
fn follow_hints(puzzle: Puzzle, start: Notes) -> List<Reason> {
  var notes = start, reasons = List<Reason>()
  while hint_for(puzzle, notes) is some(hint) {
    expect not hint.outstanding(notes).is_empty()
    notes = hint.taken(notes)
    expect hint.outstanding(notes).is_empty()
    reasons.push(hint.reason)
    expect reasons.size <= 2 * gap_count
  }

  expect puzzle.is_solved_by(notes.holds)
  reasons
}

fn routes_in(reason: Reason) -> Int {
  :follows(_, routes) = reason else panic("the hint isn't a deduction")
  routes.size
}

test "every act can be solved by reasoning alone, and the later rooms take more of it" {
  set_time_limit(120s)
  (room, fewest, most) =
    each((Room.lessons, 1, 1), (Room.parlor, 1, 3), (Room.salon, 2, 4), (Room.hall, 3, 6))
  for act in room.acts() {
    puzzle = act.puzzle()
    hardest_step =
      follow_hints(puzzle, Notes(puzzle.crowd)).map(reason => routes_in(reason)).max() else 0
    expect fewest <= hardest_step <= most
  }
}

const parlor = Act { room: :parlor, number: 1 }.puzzle()

test "hints lead out of any muddle" (marks: List<(Gap, Mark)>) {
  var notes = Notes(parlor.crowd)
  for (gap, mark) in marks {
    if parlor.crowd.has_gap(gap) { notes.set(gap, mark) }
  }

  expect not follow_hints(parlor, notes).has(:given_away)
}

// It takes two clicks to cross a gap out, and the first of them joins hands there.
test "a hint that's half marked by hand is finished by taking it" {
  set_time_limit(120s)
  for act in each(Room.lessons, Room.parlor).acts() {
    puzzle = act.puzzle()
    var notes = Notes(puzzle.crowd)
    while hint_for(puzzle, notes) is some(hint) {
      for finding in hint.findings {
        for mark in [Mark.held, Mark.apart] {
          var begun = copy notes
          begun.set(finding.gap, mark)
          taken = hint.taken(begun)
          expect hint.outstanding(taken) == []
          expect hint_for(puzzle, taken)?.reason != :mistake
        }
      }

      notes = hint.taken(notes)
    }
  }
}

test "suppositions stay open under every hint but the one that wins" (marks: List<(Gap, Mark)>) {
  var sheet = Worksheet(Notes(parlor.crowd))
  for _ in 0..2 { _ = sheet.suppose() }
  gaps = parlor.crowd.gaps()
  for i, (gap, mark) in marks { sheet.set(i % 2, gaps[gap % gaps.size], mark) }
  while hint_for(parlor, sheet.ink) is some(hint) {
    expect sheet.open_letters() == [0, 1]
    sheet = hint.taken_on(sheet, parlor)
  }

  expect sheet.ink.holds == parlor.secret and sheet.open_letters() == []
}
