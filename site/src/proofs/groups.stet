// The lemmas behind the claims in groups.stet.
part of groups

// The list has everyone whom the trial reaches, once. It begins with the source, and each of the
// others holds the hand of someone before them.
spec fn is_order_of(order: [Guest], trial: Trial, holds: Holds) -> Bool {
  order.size >= 1
    and order[0] == trial.source
    and has_no_repeats(order)
    and (every guest: Guest { order.has(guest) == is_connected(holds, trial, guest) })
    and (every j in 1..order.size {
      any i in 0..j { holds.joins(order[i], order[j]) }
    })
    and (every guest in order { trial.absent != guest })
    and every guest in order {
      every other: Guest {
        if holds.joins(guest, other) { order.has(other) or trial.absent == other }
      }
    }
}

proof fn follows_the_beats(order: [Guest], ripple: Ripple, trial: Trial, holds: Holds) {
  require spreads_by_hand(ripple, holds, trial)
  require every guest: Guest { order.has(guest) == ripple.reaches(guest) }
  require every j in 0..order.size {
    every i in 0..j { ripple.beat_of(order[i]) <= ripple.beat_of(order[j]) }
  }

  require has_no_repeats(order)

  claim order.size >= 1 and order[0] == trial.source
  claim every j in 1..order.size {
    any i in 0..j { holds.joins(order[i], order[j]) }
  }
}

proof fn has_two_hands(holds: Holds) {
  claim every a: Guest, b: Guest { holds.joins(a, b) == holds.joins(b, a) }

  claim every a: Guest { not holds.joins(a, a) }
  claim every guest: Guest, a: Guest, b: Guest, c: Guest {
    if holds.joins(guest, a) and holds.joins(guest, b) and holds.joins(guest, c) {
      a == b or b == c or a == c
    }
  } by {
    nobody_has_three_partners(holds, guest, a, b, c)
  }
}

// If the tingle can only leave its source one way, it goes along in single file. Nobody earlier in
// the file has a hand to spare for the next guest.
proof fn goes_in_single_file(order: [Guest], holds: Holds, count: Int) {
  require 0 <= count <= order.size and has_no_repeats(order)
  require every j in 1..order.size {
    any i in 0..j { holds.joins(order[i], order[j]) }
  }

  require every j in 2..order.size { not holds.joins(order[0], order[j]) }

  claim every i in 1..count { holds.joins(order[i - 1], order[i]) }

  if count > 1 {
    goes_in_single_file(order, holds, count - 1)
    prove every i in 1..count - 2 { not holds.joins(order[i], order[count - 1]) } by {
      handholds_join_neighbors(holds, order[i - 1], order[i])
      nobody_has_three_partners(holds, order[i], order[i - 1], order[i + 1], order[count - 1])
    }
  }
}

proof fn runs_along_a_chain(line: [Guest], holds: Holds, guest: Guest, end: Guest) {
  require is_order_of(line, Trial { source: end }, holds) and holds.has_free_hand(end)
  require is_connected(holds, Trial { source: guest }, end)

  claim is_line(line, holds) and is_whole(line, holds) and line.has(guest)
  claim line.size <= 2 or not ends_meet(line, holds)

  has_two_hands(holds)
  prove if line.size > 1 { holds.joins(line[0], line[1]) }
  goes_in_single_file(line, holds, line.size)
  stays_among(line, holds, Trial { source: guest })
}

proof fn runs_round_a_ring(around: [Guest], members: [Guest], holds: Holds, guest: Guest) {
  require members.size > 1 and is_order_of(members, Trial { source: guest }, holds)
  require every member in members { not holds.has_free_hand(member) }
  require is_order_of(around, Trial { source: guest, absent: members[1] }, holds)

  claim around.size >= 2 and holds.joins(members[1], guest)
  claim is_line(around + [members[1]], holds) and is_whole(around + [members[1]], holds)

  has_two_hands(holds)
  last = members[1]
  prove holds.joins(guest, last)
  two_partners_fill_both_hands(holds, guest)
  prove holds.joins(around[0], around[1])
  goes_in_single_file(around, holds, around.size)
  end = around[around.size - 1]
  is_all_in_or_all_out(around, members, holds)
  prove members.has(end)
  two_partners_fill_both_hands(holds, end)

  // The end of the line has both hands full, and only the guest who stepped out has one to spare.
  prove every i in 1..around.size - 2 { not holds.joins(around[i], end) }
  prove holds.joins(end, last)
  prove every other: Guest {
    if holds.joins(last, other) { other == guest or other == end }
  }
}

// A line can't be partly in a group that's whole.
proof fn is_all_in_or_all_out(line: [Guest], whole: [Guest], holds: Holds) {
  require is_line(line, holds) and is_whole(whole, holds)

  claim every i in 0..line.size { whole.has(line[i]) == whole.has(line[0]) }

  has_two_hands(holds)
}

// Whoever is in the middle of a line has no hand for anyone but those beside them.
proof fn has_no_shortcuts(line: [Guest], holds: Holds) {
  require is_line(line, holds)

  claim every j in 0..line.size {
    every i in 0..j - 1 {
      if holds.joins(line[i], line[j]) { i == 0 and j == line.size - 1 }
    }
  }

  claim if line.size >= 1 {
    ends_meet(line, holds) == holds.joins(line[0], line[line.size - 1])
  }

  has_two_hands(holds)
}

proof fn only_ends_have_free_hands(line: [Guest], holds: Holds) {
  require is_line(line, holds) and is_whole(line, holds)

  claim every i in 1..line.size - 1 { not holds.has_free_hand(line[i]) } by {
    handholds_join_neighbors(holds, line[i - 1], line[i])
    two_partners_fill_both_hands(holds, line[i])
  }

  claim holds.has_free_hand(line[0]) == not (line.size > 2 and ends_meet(line, holds))
  claim if line.size > 2 and ends_meet(line, holds) { not holds.has_free_hand(line[line.size - 1]) }

  has_two_hands(holds)
  has_no_shortcuts(line, holds)
  two_partners_fill_both_hands(holds, line[0])
}

proof fn is_all_connected(line: [Guest], reached: [Guest], holds: Holds, source: Guest) {
  require is_line(line, holds) and is_whole(line, holds) and line.has(source)
  require is_order_of(reached, Trial { source }, holds)

  claim every guest: Guest {
    line.has(guest) == is_connected(holds, Trial { source }, guest)
  }

  has_two_hands(holds)
  stays_among(line, holds, Trial { source })
  is_all_in_or_all_out(line, reached, holds)
}
