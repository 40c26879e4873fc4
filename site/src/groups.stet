// Sorts the guests into open chains, closed rings and those who stand alone.
import ./grid { Crowd, Guest, guest_count }
import ./holds {
  Holds, handholds_join_neighbors, nobody_has_three_partners, two_partners_fill_both_hands,
}
import ./trial { Ripple, Trial, is_connected, is_passed_to, spreads_by_hand, stays_among }

part proofs/groups

pub type Shape = alone | chain | ring

// The members are in order along the chain, or around the ring.
pub data Group { shape: Shape, members: List<Guest> }

// Each of these guests holds the next one's hand, and none comes twice.
pub spec fn is_line(members: [Guest], holds: Holds) -> Bool {
  members.size >= 1
    and (every i in 1..members.size { holds.joins(members[i - 1], members[i]) })
    and has_no_repeats(members)
}

pub spec fn has_no_repeats(guests: [Guest]) -> Bool {
  every j in 0..guests.size {
    every i in 0..j { guests[i] != guests[j] }
  }
}

// None of these guests holds an outsider's hand.
pub spec fn is_whole(members: [Guest], holds: Holds) -> Bool {
  every member in members {
    every other: Guest {
      if holds.joins(member, other) { members.has(other) }
    }
  }
}

// A group is a whole line. It's a ring just when its two ends hold hands as well.
pub spec fn Group.is_in(self, holds: Holds) -> Bool {
  is_line(@members, holds) and is_whole(@members, holds) and match @shape {
    :alone => @members.size == 1
    :chain => @members.size == 2 or (@members.size > 2 and not ends_meet(@members, holds))
    :ring => @members.size > 2 and ends_meet(@members, holds)
  }
}

pub spec fn ends_meet(members: [Guest], holds: Holds) -> Bool {
  members.size >= 1 and holds.joins(members[members.size - 1], members[0])
}

// What a player goes by, whichever way the group was found.
pub proof fn groups_do_not_mislead(group: Group, holds: Holds) {
  require group.is_in(holds)

  // A ring has no free hand, and anything else has one.
  claim (group.shape == :ring) == every member in group.members { not holds.has_free_hand(member) }

  // The ribbon runs along each of the members' handholds, and across no other gap.
  claim every j in 0..group.members.size {
    every i in 0..j {
      holds.joins(group.members[i], group.members[j])
        == (j == i + 1 or (group.shape == :ring and i == 0 and j == group.members.size - 1))
    }
  }

  has_no_shortcuts(group.members, holds)
  only_ends_have_free_hands(group.members, holds)
}

// Everyone who's joined to this guest, however distantly.
pub fn group_of(guest: Guest, holds: Holds) -> Group {
  claim result.is_in(holds) and result.members.has(guest)

  // They're just those who would jump if this guest got the tingle.
  claim every other: Guest {
    result.members.has(other) == is_connected(holds, Trial { source: guest }, other)
  }

  members = in_order_reached(Trial { source: guest }, holds)
  if members.size == 1 { return Group { shape: :alone, members } }

  // A chain ends in a free hand, and a ring has none.
  if members.first_where(member => holds.has_free_hand(member)) is some(end) {
    line = in_order_reached(Trial { source: end }, holds)
    proof runs_along_a_chain(line, holds, guest, end)
    proof is_all_connected(line, members, holds, guest)
    return Group { shape: :chain, members: line }
  }

  // With a neighbor out of the way, the tingle goes round in one direction.
  last = members[1]
  around = in_order_reached(Trial { source: guest, absent: last }, holds)
  proof runs_round_a_ring(around, members, holds, guest)
  proof is_all_connected(around + [last], members, holds, guest)
  Group { shape: :ring, members: around + [last] }
}

fn in_order_reached(trial: Trial, holds: Holds) -> List<Guest> {
  claim is_order_of(result, trial, holds)

  ripple = trial.ripple(holds)
  var reached = List<Guest>()
  for guest in 0..guest_count {
    invariant has_no_repeats(reached)
    invariant every other: Guest {
      reached.has(other) == (other < guest and ripple.reaches(other))
    }

    if ripple.reaches(guest) { reached.push(guest) }
  }

  reached.sort_by(guest => ripple.beat_of(guest))
  proof follows_the_beats(reached, ripple, trial, holds)
  reached
}

pub fn groups_in(holds: Holds, crowd: Crowd) -> List<Group> {
  claim every group in result { group.is_in(holds) }

  // Everyone in the crowd is in a group, and nobody is in two.
  claim every guest: Guest {
    if crowd.has_guest(guest) {
      any group in result { group.members.has(guest) }
    }
  }

  claim every j in 0..result.size {
    every i in 0..j { are_apart(result[i].members, result[j].members) }
  }

  // No group is made up from the empty floor.
  claim every group in result {
    any member in group.members { crowd.has_guest(member) }
  }

  var groups = List<Group>()
  for guest in crowd.guests() {
    invariant every group in groups { group.is_in(holds) }

    if groups.any(group => group.members.has(guest)) { continue }
    found = group_of(guest, holds)
    prove every group in groups { are_apart(group.members, found.members) } by {
      is_all_in_or_all_out(found.members, group.members, holds)
    }

    groups.push(found)
  }

  groups
}

pub spec fn are_apart(these: [Guest], those: [Guest]) -> Bool {
  every guest in those { not these.has(guest) }
}
