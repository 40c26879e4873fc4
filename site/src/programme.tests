import ./holds

test "each act has an id of its own, and leads to the next" {
  acts = all_acts()
  expect acts.size == 63
  for i, act in acts {
    expect Act.from_id(act.id()) == act
    expect act.next() == acts.get(i + 1)
  }

  expect Act.from_id("parlor-21") is none and Act.from_id("") is none
}

test "every act has a puzzle, with few enough trials to fit the notebook" {
  set_time_limit(120s)
  room = each(Room.lessons, Room.parlor, Room.salon, Room.hall)
  for act in room.acts() {
    puzzle = act.puzzle()
    expect 3 <= puzzle.clues.size <= 15
    for clue in puzzle.clues {
      expect puzzle.crowd.has_guest(clue.trial.source)
      expect puzzle.crowd.has_guest(clue.trial.absent else 0)
    }
  }
}

// Saved marks and shared links both depend on this.
test "an act is the same puzzle every time" {
  puzzle = Act { room: :parlor, number: 1 }.puzzle()
  expect puzzle.secret
    == holds.Holds.along([[0, 1, 2], [3, 9, 8], [6, 7, 13, 12, 6], [18, 19, 20, 14], [15, 21]])
  expect puzzle.clues.map(clue => clue.trial.source) == [3, 14, 12, 1, 12, 15]

  sources = [Room.salon, Room.hall].map(
    room => Act { room, number: 1 }.puzzle().clues.map(clue => clue.trial.source)
  )
  expect sources == [[14, 22, 9, 18, 26, 13, 10, 1], [30, 4, 23, 7, 19, 32, 19, 9]]
}
