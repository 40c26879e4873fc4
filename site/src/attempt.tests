import ./holds { Holds }
import ./notes { Mark }

test "notes read back as they were saved" (crowd: Crowd, marks: List<(Gap, Mark)>) {
  var notes = Notes(crowd)
  for (gap, mark) in marks {
    if crowd.has_gap(gap) { notes.set(gap, mark) }
  }

  text = json.encode(Attempt {}.with_notes(notes, crowd))
  expect json.decode<Attempt>(text).notes(crowd) == notes
}

test "saved marks that break the rules are left out" {
  // Gaps 0, 1 and 31 are all beside guest 1, and gap 4 is outside the crowd.
  notes = Attempt { held: [0, 1, 31, 4] }.notes(Crowd { rows: 3, columns: 3 })
  expect notes.holds == Holds.along([[0, 1, 2]])
}
