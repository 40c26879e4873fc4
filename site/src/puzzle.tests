const effort = Effort { routes: 4, steps: 100 }
const square = Crowd { rows: 2, columns: 2 }
const ring = Holds.along([[0, 1, 7, 6, 0]])

const everyone = Trial { source: 0 }
const either_way = [Trial { source: 0, absent: 1 }, Trial { source: 0, absent: 6 }]

test "a ring can't be told from a chain unless someone steps out" {
  expect Puzzle.of(square, ring, [everyone], effort) is none
  expect Puzzle.of(square, ring, [everyone] + either_way, effort) is not none
}

test "a trial that rules nothing out is refused" {
  expect Puzzle.of(square, ring, either_way + [everyone], effort) is none
}

test "a secret has to stay inside the crowd" {
  expect Puzzle.of(square, Holds.along([[0, 1, 7, 6, 0], [2, 3]]), either_way, effort) is none
}

test "a puzzle needs a trial, and its trials can only name the crowd's own guests" {
  expect Puzzle.of(Crowd { rows: 1, columns: 1 }, Holds(), [], effort) is none
  expect Puzzle.of(square, ring, [Trial { source: 0, absent: 2 }] + either_way, effort) is none
}

test "of all the arrangements of four guests, only the secret solves the puzzle" {
  puzzle = Puzzle.of(square, ring, either_way, effort) else panic("the puzzle was refused")
  for choice in 0..16 {
    var guess = Holds()
    for bit, gap in square.gaps() {
      if ((choice >> bit) & 1) == 1 { guess.join(gap) }
    }

    expect puzzle.is_solved_by(guess) == (choice == 15)
  }
}

test "each rival of a ring is that ring with one handhold missing" {
  puzzle = Puzzle.of(square, ring, either_way, effort) else panic("the puzzle was refused")
  expect puzzle.rivals == [Holds.along([[7, 1, 0, 6]]), Holds.along([[1, 0, 6, 7]])]
}
