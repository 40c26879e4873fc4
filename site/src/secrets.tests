import ./groups

test "hands are joined inside the crowd, in groups no longer than asked" (seed: u16, crowd: Crowd) {
  var rng = random.new(seed)
  secret = join_hands(crowd, 7, edit rng)
  expect secret.is_within(crowd)
  expect groups.groups_in(secret, crowd).all(group => group.members.size <= 7)
}

test "most crowds have a ring, but not all" {
  crowd = Crowd { rows: 4, columns: 4 }
  var rng = random.new(1), with_rings = 0
  for _ in 0..100 {
    found = groups.groups_in(join_hands(crowd, 7, edit rng), crowd)
    if found.any(group => group.shape == :ring) { with_rings += 1 }
  }

  expect 50 < with_rings < 90
}
