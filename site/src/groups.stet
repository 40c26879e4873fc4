// Sorts the guests into open chains, closed rings and those who stand alone.
import ./grid { Crowd, Guest }
import ./holds { Holds }
import ./trial { Trial }

pub type Shape = alone | chain | ring

pub data Group { shape: Shape, members: List<Guest> }

// Everyone who's joined to this guest, however distantly.
pub fn group_of(guest: Guest, holds: Holds, crowd: Crowd) -> Group {
  ripple = Trial { source: guest }.ripple(holds)
  members = crowd.guests().filter(other => ripple.reaches(other))

  // A chain ends in a free hand, and a ring has none.
  has_end = members.any(member => holds.has_free_hand(member))
  Group {
    shape: if members.size == 1 { :alone } else if has_end { :chain } else { :ring },
    members,
  }
}

pub fn groups_in(holds: Holds, crowd: Crowd) -> List<Group> {
  var groups = List<Group>()
  for guest in crowd.guests() {
    if groups.any(group => group.members.has(guest)) { continue }
    groups.push(group_of(guest, holds, crowd))
  }

  groups
}
