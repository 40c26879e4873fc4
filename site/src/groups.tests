import random

// 0 - 1   2 - 3
// |   |   |
// 6 - 7   8 - 9
//
// 12  13  14- 15
test "a ring is told from a chain that nearly closes" {
  holds = Holds.along([[0, 1, 7, 6, 0], [3, 2, 8, 9], [14, 15]])
  expect groups_in(holds, Crowd { rows: 3, columns: 4 }) == [
    Group { shape: :ring, members: [0, 6, 7, 1] },
    Group { shape: :chain, members: [3, 2, 8, 9] },
    Group { shape: :alone, members: [12] },
    Group { shape: :alone, members: [13] },
    Group { shape: :chain, members: [14, 15] },
  ]
}

test "every guest is in one group, whose members hold hands in order" (seed: u16, crowd: Crowd) {
  var rng = random.new(seed), holds = Holds()
  for gap in rng.sample(crowd.gaps(), 45) { holds.join(gap) }
  groups = groups_in(holds, crowd)
  expect groups.flat_map(group => group.members).sorted() == crowd.guests()

  lines = groups.map(group => if group.shape == :ring {
    group.members + [group.members[0]]
  } else {
    group.members
  })

  expect Holds.along(lines) == holds
}
