// Sorts the guests into open chains, closed rings and those who stand alone.
import ./grid { Crowd, Guest }
import ./holds { Holds }
import ./trial { Trial }

pub type Shape = alone | chain | ring

// The members are in order along the chain, or around the ring.
pub data Group { shape: Shape, members: List<Guest> }

// Everyone who's joined to this guest, however distantly.
pub fn group_of(guest: Guest, holds: Holds, crowd: Crowd) -> Group {
  members = in_order_reached(Trial { source: guest }, holds, crowd)
  if members.size == 1 { return Group { shape: :alone, members } }

  // A chain ends in a free hand, and a ring has none.
  if members.first_where(member => holds.has_free_hand(member)) is some(end) {
    return Group { shape: :chain, members: in_order_reached(Trial { source: end }, holds, crowd) }
  }

  // With a neighbor out of the way, the tingle goes round in one direction.
  last = members[1]
  around = in_order_reached(Trial { source: guest, absent: last }, holds, crowd)
  Group { shape: :ring, members: around + [last] }
}

fn in_order_reached(trial: Trial, holds: Holds, crowd: Crowd) -> List<Guest> {
  ripple = trial.ripple(holds)
  crowd.guests()
    .filter(guest => ripple.reaches(guest))
    .sorted_by(guest => ripple.beats[guest] else 0)
}

pub fn groups_in(holds: Holds, crowd: Crowd) -> List<Group> {
  var groups = List<Group>()
  for guest in crowd.guests() {
    if groups.any(group => group.members.has(guest)) { continue }
    groups.push(group_of(guest, holds, crowd))
  }

  groups
}
