import ./holds { Holds }
import ./lessons
import ./merge { Change }
import ./notes { Mark }

test "ink reads back as it was saved" (crowd: Crowd, marks: List<(Gap, Mark)>) {
  var notes = Notes(crowd)
  for (gap, mark) in marks {
    if crowd.has_gap(gap) { notes.set(gap, mark) }
  }

  text = json.encode(Attempt {}.with_marks(Worksheet(notes), crowd))
  expect json.decode<Attempt>(text).ink(crowd) == notes
}

test "saved marks that break the rules are left out" {
  // Gaps 0, 1 and 31 are all beside guest 1, and gap 4 is outside the crowd.
  ink = Attempt { held: [0, 1, 31, 4] }.ink(Crowd { rows: 3, columns: 3 })
  expect ink.holds == Holds.along([[0, 1, 2]])
}

// In Lesson 1, gaps 0, 1 and 31 are all beside Basil, and gap 4 is outside the crowd.
const lesson = lessons.puzzle(1)

fn pencilled(held: [Gap], apart: [Gap] = []) -> Supposition? { Supposition { held, apart } }

fn attempt_of(ink: [Gap], a: Supposition? = none, b: Supposition? = none) -> Attempt {
  Attempt { held: ink, suppositions: [a, b, none, none, none, none] }
}

test "suppositions read back as they were saved" (marks: List<(Letter?, Gap, Mark)>) {
  var sheet = Worksheet(Notes(lesson.crowd))
  gaps = lesson.crowd.gaps()
  for (chosen, gap, mark) in marks {
    if chosen is some(letter) and not sheet.is_open(letter) { _ = sheet.suppose() }
    sheet.set(chosen, gaps[gap % gaps.size], mark)
  }

  change = Change { seen: Attempt {}.worksheet(lesson), wanted: sheet }
  attempt = merge.after_edit(Attempt {}, change, lesson)
  saved = json.decode<Attempt>(json.encode(attempt)).worksheet(lesson)
  expect saved == if sheet.ink.holds == lesson.secret { Worksheet(sheet.ink) } else { sheet }
}

test "a saved supposition that doesn't fit the ink is dropped whole, and the rest is kept" {
  misfit = each(
    pencilled([6, 0]),
    pencilled([6], apart: [0]),
    pencilled([1, 31]),
    pencilled([4]),
    pencilled([], apart: [4]),
    pencilled([6], apart: [6]),
  )

  sheet = attempt_of([0], a: misfit, b: pencilled([1])).worksheet(lesson)
  expect sheet.open_letters() == [1] and sheet.ink.holds.gaps() == [0]
  expect sheet.notes(1).holds.gaps() == [0, 1]
}

test "a solved act has no suppositions, and they don't come back when it's cleared" {
  attempt = attempt_of(lesson.secret.gaps(), a: pencilled([]))
  expect attempt.worksheet(lesson).open_letters() == []
  clearing = Change { seen: attempt.worksheet(lesson), wanted: Worksheet(Notes(lesson.crowd)) }
  expect merge.after_edit(attempt, clearing, lesson) == Attempt {}
}
