import ./helpers { between }

test "a third handhold is refused from either side, until one is let go" {
  var holds = Holds.along([[6, 7, 8]])
  expect not holds.join(between(1, 7)) and not holds.join(between(7, 13))
  holds.part(between(6, 7))
  expect holds.join(between(1, 7))
  expect holds == Holds.along([[1, 7, 8]])
}

test "nobody gets three handholds, whatever is tried" (tries: List<Gap>) {
  var holds = Holds()
  for gap in tries { holds.join(gap) }
  for guest in 0..grid.guest_count { expect holds.gaps().count(gap => touches(gap, guest)) <= 2 }
}
