// Every way that a crowd could hold hands.
fn arrangements_of(crowd: Crowd) -> List<Holds> {
  var all: List<Holds> = [Holds()]
  for gap in crowd.gaps() {
    all += all.filter_map(holds => {
      var more = holds
      if more.join(gap) { more } else { none }
    })
  }

  all
}

test "trying every arrangement, each trial narrows the field until only the secret is left" {
  crowd = Crowd { rows: 3, columns: 3 }
  recipe = Recipe { crowd, longest: 8, effort: Effort { routes: 3, steps: 60 }, min_routes: 1 }
  puzzle = compose(recipe, each(0..20))
  var field = arrangements_of(crowd)
  for clue in puzzle.clues {
    before = field.size
    field.retain(holds => clue.trial.counts(holds) == clue.counts)
    expect field.size < before
  }

  expect field == [puzzle.secret]
}
