// Where guests can stand, and the gaps between them.
//
// Every crowd stands in the top left corner of the same floor of six places by six, so a guest or a
// gap has the same number whatever the size of the crowd.

pub const floor_size = 6
pub const guest_count = 36
pub const gap_count = 60

// The gaps between guests who stand side by side come first, and then those between rows.
const sideways_gap_count = 30

// Guests are numbered in reading order.
pub type Guest = Int where 0 <= it < guest_count

// The space between two neighbors, across which they might hold hands.
pub type Gap = Int where 0 <= it < gap_count

pub type Line = Int where 0 <= it < floor_size
pub type Length = Int where 1 <= it <= floor_size

pub fn guest_at(row: Line, column: Line) -> Guest { row * floor_size + column }
pub fn row_of(guest: Guest) -> Line { guest / floor_size }
pub fn column_of(guest: Guest) -> Line { guest % floor_size }

pub fn is_sideways(gap: Gap) -> Bool { gap < sideways_gap_count }

// The guest on the left of a gap, or above it.
pub fn first_guest(gap: Gap) -> Guest {
  if is_sideways(gap) { gap + gap / (floor_size - 1) } else { gap - sideways_gap_count }
}

// The guest on the right of a gap, or below it.
pub fn second_guest(gap: Gap) -> Guest {
  claim are_neighbors(first_guest(gap), result)

  first_guest(gap) + if is_sideways(gap) { 1 } else { floor_size }
}

pub spec fn are_neighbors(a: Guest, b: Guest) -> Bool {
  (row_of(a) - row_of(b)).abs() + (column_of(a) - column_of(b)).abs() == 1
}

// Whether this is the gap between these two, taken in either order.
pub spec fn lies_between(gap: Gap, a: Guest, b: Guest) -> Bool {
  (first_guest(gap) == a and second_guest(gap) == b)
    or (first_guest(gap) == b and second_guest(gap) == a)
}

// Each pair of neighbors has exactly one gap, and nobody else has any. So a claim about every gap
// is about every handhold that there could be, and counts none twice.
pub proof fn neighbors_have_one_gap(a: Guest, b: Guest) {
  claim are_neighbors(a, b) == any gap: Gap { lies_between(gap, a, b) }
  claim every gap: Gap, other: Gap {
    if lies_between(gap, a, b) and lies_between(other, a, b) { gap == other }
  }
}

// Each place on the floor has its own guest.
pub proof fn places_have_one_guest(row: Line, column: Line, guest: Guest) {
  claim (guest_at(row, column) == guest) == (row_of(guest) == row and column_of(guest) == column)
}

pub fn touches(gap: Gap, guest: Guest) -> Bool {
  first_guest(gap) == guest or second_guest(gap) == guest
}

// The guest on the other side of a gap from this one.
pub fn across(gap: Gap, guest: Guest) -> Guest {
  if first_guest(gap) == guest { second_guest(gap) } else { first_guest(gap) }
}

pub fn gaps_around(guest: Guest) -> List<Gap> {
  claim every gap: Gap { result.has(gap) == touches(gap, guest) }

  (row, column) = (row_of(guest), column_of(guest))
  var gaps = List<Gap>()
  if column > 0 { gaps.push(guest - row - 1) }
  if row > 0 { gaps.push(sideways_gap_count + guest - floor_size) }
  if row < floor_size - 1 { gaps.push(sideways_gap_count + guest) }
  if column < floor_size - 1 { gaps.push(guest - row) }
  gaps
}

// This is none unless the two are neighbors.
pub fn gap_between(a: Guest, b: Guest) -> Gap? {
  claim (result is none) == not are_neighbors(a, b)
  claim if result is some(gap) { lies_between(gap, a, b) }

  gaps_around(a).first_where(gap => across(gap, a) == b)
}

// The gaps on the way from one guest to another. It's empty unless they're in one row or column.
pub fn gaps_from(start: Guest, end: Guest) -> List<Gap> {
  if row_of(start) != row_of(end) and column_of(start) != column_of(end) { return [] }
  stride = if row_of(start) == row_of(end) { 1 } else { floor_size }
  var gaps = List<Gap>(), at = start
  while at != end {
    next: Guest = if at < end { at + stride } else { at - stride }
    gaps.push(gap_between(at, next) else panic("a step along a line skipped a guest"))
    at = next
  }

  gaps
}

// The part of the floor that's in use.
pub data Crowd { rows: Length, columns: Length }

pub fn Crowd.has_guest(self, guest: Guest) -> Bool {
  row_of(guest) < @rows and column_of(guest) < @columns
}

pub fn Crowd.has_gap(self, gap: Gap) -> Bool {
  @has_guest(first_guest(gap)) and @has_guest(second_guest(gap))
}

pub fn Crowd.guests(self) -> List<Guest> {
  claim every guest: Guest { result.has(guest) == @has_guest(guest) }

  var guests = List<Guest>()
  for guest in 0..guest_count {
    if @has_guest(guest) { guests.push(guest) }
  }

  guests
}

pub fn Crowd.gaps(self) -> List<Gap> {
  claim every gap: Gap { result.has(gap) == @has_gap(gap) }

  var gaps = List<Gap>()
  for gap in 0..gap_count {
    if @has_gap(gap) { gaps.push(gap) }
  }

  gaps
}
