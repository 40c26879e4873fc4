import ./attempt { Supposition }
import ./lessons

// In Lesson 1, gaps 0, 1 and 31 are all beside Basil, and gap 6 is between Hattie and Ivor.
const lesson = lessons.puzzle(1)

// Lesson 1 with these handholds in ink, in supposition A and in supposition B.
fn holding(ink: [Gap], a: List<Gap>? = none, b: List<Gap>? = none) -> Attempt {
  var attempt = Attempt { held: ink }
  for letter, pencil in [a, b] {
    attempt.suppositions[letter] = pencil.map(held => Supposition { held, apart: [] })
  }

  attempt
}

fn merge(seen: Attempt, wanted: Attempt, newest: Attempt, misfit: Misfit = :dropped) -> Attempt {
  change = Change { seen: seen.worksheet(lesson), wanted: wanted.worksheet(lesson), misfit }
  after_edit(newest, change, lesson)
}

test "a pencil mark from a tab that's behind joins the newer ones, unless it doesn't fit" {
  (seen, wanted) = (holding([], a: []), holding([], a: [31]))
  expect merge(seen, wanted, holding([], a: [0], b: [6])) == holding([], a: [0, 31], b: [6])
  full = holding([0], a: [1])
  expect merge(seen, wanted, full) == full

  // The other tab has inked A, so the mark starts a new one and stays out of the ink.
  expect merge(seen, wanted, holding([0])) == holding([0], a: [31])
}

test "a tab that's behind neither empties nor drops a supposition that it hasn't seen" {
  (blank, opened) = (holding([]), holding([], a: []))
  newest = holding([], a: [0], b: [6])
  expect merge(blank, opened, newest) == newest
  expect merge(opened, blank, newest) == holding([], b: [6])
  expect merge(blank, holding([6]), newest) == holding([6], a: [0])
}

test "a newer supposition that doesn't fit the new ink is dropped or trimmed, as the change says" {
  (seen, wanted) = (holding([], a: []), holding([0, 1], a: []))
  newest = holding([], a: [6, 31], b: [6])
  expect merge(seen, wanted, newest, misfit: :dropped) == holding([0, 1], b: [6])
  expect merge(seen, wanted, newest, misfit: :trimmed) == holding([0, 1], a: [6], b: [6])
}
