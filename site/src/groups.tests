// 0 - 1   2 - 3
// |   |   |
// 6 - 7   8 - 9
//
// 12  13  14- 15
test "a ring is told from a chain that nearly closes" {
  holds = Holds.along([[0, 1, 7, 6, 0], [3, 2, 8, 9], [14, 15]])
  expect groups_in(holds, Crowd { rows: 3, columns: 4 }) == [
    Group { shape: :ring, members: [0, 6, 7, 1] },
    Group { shape: :chain, members: [3, 2, 8, 9] },
    Group { shape: :alone, members: [12] },
    Group { shape: :alone, members: [13] },
    Group { shape: :chain, members: [14, 15] },
  ]
}
