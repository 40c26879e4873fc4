// Where things are on the stage, in the units of its SVG.
import ./grid { Crowd, Gap, Guest }
import ./holds { Holds }

pub const column_width = 120
pub const row_height = 132
pub const margin = 10
pub const dial_width = 104

const guest_radius = 54

pub data Point { x: Int, y: Int }

pub fn stage_size(crowd: Crowd) -> Point {
  Point {
    x: crowd.columns * column_width + dial_width + 2 * margin,
    y: crowd.rows * row_height + 2 * margin,
  }
}

pub fn row_middle(row: Int) -> Int { margin + row * row_height + row_height / 2 }

// Each row has a dial at its right end.
pub fn dial_place(row: Int, crowd: Crowd) -> Point {
  Point { x: margin + crowd.columns * column_width + dial_width / 2, y: row_middle(row) }
}

pub fn place_of(guest: Guest) -> Point {
  Point {
    x: margin + grid.column_of(guest) * column_width + column_width / 2,
    y: row_middle(grid.row_of(guest)),
  }
}

pub fn middle_of(gap: Gap) -> Point {
  (a, b) = (place_of(grid.first_guest(gap)), place_of(grid.second_guest(gap)))
  Point { x: (a.x + b.x) / 2, y: (a.y + b.y) / 2 }
}

// The corners of each place are left out, so that a stroke which cuts a corner doesn't stray.
pub fn guest_under(point: Point, crowd: Crowd) -> Guest? {
  crowd.guests().first_where(guest => {
    place = place_of(guest)
    (place.x - point.x).pow(2) + (place.y - point.y).pow(2) <= guest_radius * guest_radius
  })
}

pub type Reach = rest | sideways | up | down

pub data Arms { left: Reach = :rest, right: Reach = :rest }

// A neighbor at one side gets the hand on that side, and any other gets whichever hand is free.
pub fn arms_of(guest: Guest, holds: Holds) -> Arms {
  partners = holds.partners(guest)
  var arms = Arms {}
  if partners.any(partner => partner == guest - 1) { arms.left = :sideways }
  if partners.any(partner => partner == guest + 1) { arms.right = :sideways }
  for partner in partners {
    if grid.row_of(partner) == grid.row_of(guest) { continue }
    reach = if partner < guest { Reach.up } else { Reach.down }
    is_right_preferred = reach == :down or arms.left != :rest
    if arms.right == :rest and is_right_preferred { arms.right = reach } else { arms.left = reach }
  }

  arms
}
