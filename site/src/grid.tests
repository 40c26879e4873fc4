test "two guests have a gap between them just when they're next to each other" {
  for a in 0..guest_count {
    for b in 0..guest_count {
      distance = (a / 6 - b / 6).abs() + (a % 6 - b % 6).abs()
      expect (gap_between(a, b) is not none) == (distance == 1)
      expect gap_between(a, b) == gap_between(b, a)
    }
  }
}

test "a small crowd has only its own guests and gaps" {
  crowd = Crowd { rows: 2, columns: 3 }
  expect crowd.guests() == [0, 1, 2, 6, 7, 8]
  expect crowd.gaps().map(gap => (first_guest(gap), second_guest(gap)))
    == [(0, 1), (1, 2), (6, 7), (7, 8), (0, 6), (1, 7), (2, 8)]
}

test "the way between two guests is straight, and in order" {
  expect gaps_from(2, 0) == [1, 0] and gaps_from(1, 13) == [31, 37]
  expect gaps_from(0, 7) == [] and gaps_from(5, 6) == [] and gaps_from(3, 3) == []
}
