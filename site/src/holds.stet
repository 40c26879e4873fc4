// An arrangement of handholds. The secret one, its rivals and the player's guess are all of this
// type, so none of them can give a guest a third hand.
import ./grid {
  Crowd, Gap, Guest, across, first_guest, gap_count, gaps_around, second_guest, touches,
}

pub type Holds { pub readonly is_held: [Bool; gap_count] }
  // Nobody has more than two handholds.
  claim every guest: Guest { not has_three_holds(@is_held, guest) }

spec fn has_three_holds(is_held: [Bool; gap_count], guest: Guest) -> Bool {
  any a: Gap, b: Gap, c: Gap {
    a < b < c
      and is_held[a]
      and is_held[b]
      and is_held[c]
      and touches(a, guest)
      and touches(b, guest)
      and touches(c, guest)
  }
}

pub fn Holds.new() -> Holds {
  claim every gap: Gap { not result.has(gap) }

  Holds { is_held: [false; gap_count] }
}

pub fn Holds.has(self, gap: Gap) -> Bool { @is_held[gap] }

pub spec fn Holds.includes(self, other: Holds) -> Bool {
  every gap: Gap {
    if other.has(gap) { @has(gap) }
  }
}

pub fn Holds.has_free_hand(self, guest: Guest) -> Bool {
  claim result == not any a: Gap, b: Gap {
    a != b and @has(a) and @has(b) and touches(a, guest) and touches(b, guest)
  }

  around = gaps_around(guest)
  first = around.first_where(gap => @has(gap)) else return true
  not around.any(gap => @has(gap) and gap != first)
}

pub spec fn Holds.joins(self, a: Guest, b: Guest) -> Bool {
  opaque

  any gap: Gap { @has(gap) and touches(gap, a) and across(gap, a) == b }
}

// A handhold is between two neighbors, and goes both ways. The gap between them stands for it.
pub proof fn handholds_join_neighbors(holds: Holds, a: Guest, b: Guest) {
  claim holds.joins(a, b) == holds.joins(b, a)
  claim holds.joins(a, b) == (grid.gap_between(a, b) is some(gap) and holds.has(gap))
  claim if holds.joins(a, b) { grid.are_neighbors(a, b) }

  grid.neighbors_have_one_gap(a, b)
}

// The rule of two hands, as it bears on guests and not on gaps.
pub proof fn nobody_has_three_partners(holds: Holds, guest: Guest, a: Guest, b: Guest, c: Guest) {
  claim if holds.joins(guest, a) and holds.joins(guest, b) and holds.joins(guest, c) {
    a == b or b == c or a == c
  }
}

pub proof fn two_partners_fill_both_hands(holds: Holds, guest: Guest) {
  claim holds.has_free_hand(guest)
    == not any a: Guest, b: Guest { a != b and holds.joins(guest, a) and holds.joins(guest, b) }

  prove every gap: Gap {
    if holds.has(gap) and touches(gap, guest) { holds.joins(guest, across(gap, guest)) }
  }
}

// The guests whose hands this one holds.
pub fn Holds.partners(self, guest: Guest) -> List<Guest> {
  claim every other: Guest { result.has(other) == @joins(guest, other) }

  gaps_around(guest).filter(gap => @has(gap)).map(gap => across(gap, guest))
}

pub fn Holds.can_join(self, gap: Gap) -> Bool {
  not @has(gap) and @has_free_hand(first_guest(gap)) and @has_free_hand(second_guest(gap))
}

// Letting go of other hands never gets in the way of a handhold.
pub proof fn fewer_holds_leave_room(fewer: Holds, more: Holds) {
  claim every gap: Gap {
    if more.includes(fewer) and (more.has(gap) or more.can_join(gap)) {
      fewer.has(gap) or fewer.can_join(gap)
    }
  }
}

// Returns false, and does nothing, if the hands are already joined or either guest has none free.
pub fn Holds.join(edit self, gap: Gap) -> ignorable Bool {
  claim result == old @can_join(gap)
  claim every other: Gap {
    @has(other) == (old @has(other) or (result and other == gap))
  }

  if not @can_join(gap) { return false }
  @is_held[gap] = true
  true
}

pub fn Holds.part(edit self, gap: Gap) {
  claim every other: Gap { @has(other) == (old @has(other) and other != gap) }

  @is_held[gap] = false
}

// The gaps across which hands are held.
pub fn Holds.gaps(self) -> List<Gap> {
  claim every gap: Gap { result.has(gap) == @has(gap) }

  var gaps = List<Gap>()
  for gap in 0..gap_count {
    if @has(gap) { gaps.push(gap) }
  }

  gaps
}

// Whether everyone who holds hands is in this crowd.
pub fn Holds.is_within(self, crowd: Crowd) -> Bool {
  claim result == every gap: Gap {
    if @has(gap) { crowd.has_gap(gap) }
  }

  for gap in 0..gap_count {
    if @has(gap) and not crowd.has_gap(gap) { return false }
  }

  true
}

// Joins hands along each line of guests. A line that ends where it began is a ring.
pub fn Holds.along(lines: [List<Guest>]) -> Holds {
  var holds = Holds()
  for line in lines {
    for i in 1..line.size {
      gap = grid.gap_between(line[i - 1], line[i]) else panic("those guests aren't neighbors")
      if not holds.join(gap) { panic("those guests can't join hands") }
    }
  }

  holds
}
