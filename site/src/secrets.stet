// Has a crowd join hands at random, in a way that's worth puzzling over.
import random { Rng }
import ./grid { Crowd, Guest, across, gaps_around }
import ./holds { Holds }

// `longest` is the most guests that one chain or ring may have.
pub fn join_hands(crowd: Crowd, longest: Int, edit rng: Rng) -> Holds {
  var free = crowd.guests(), lines = List<List<Guest>>()
  for _ in 0..rng.between(1, max(1, free.size / 12)) {
    var line = draw_loop(free, rng.between(4, longest), edit rng) else continue
    free.retain(guest => not line.has(guest))

    // Some loops are left one handhold short, so that what looks like a ring may not be one.
    if rng.chance(0.7) { line.push(line[0]) }
    lines.push(line)
  }

  while not free.is_empty() {
    line = draw_chain(free, rng.between(3, longest), edit rng)
    free.retain(guest => not line.has(guest))
    lines.push(line)
  }

  Holds.along(lines)
}

fn neighbors_among(guests: [Guest], guest: Guest) -> List<Guest> {
  gaps_around(guest).map(gap => across(gap, guest)).filter(other => guests.has(other))
}

// It starts from whoever has the fewest free neighbors, so that few guests end up stranded.
fn draw_chain(free: [Guest], length: Int, edit rng: Rng) -> List<Guest> {
  var last =
    rng.sample(free, free.size).min_by(guest => neighbors_among(free, guest).size) else return []
  var line: List<Guest> = [last]
  while line.size < length {
    last = rng.choice(neighbors_among(free, last).filter(guest => not line.has(guest))) else break
    line.push(last)
  }

  line
}

// It starts from two neighbors, and bulges out by two more guests at a time.
fn draw_loop(free: [Guest], length: Int, edit rng: Rng) -> List<Guest>? {
  first = try rng.choice(free)
  var line: List<Guest> = [first, try rng.choice(neighbors_among(free, first))]
  while line.size + 2 <= length {
    (at, pair) = rng.choice(bulges(line, free)) else break
    line = line[..at] + pair + line[at..]
  }

  if line.size >= 4 { line } else { none }
}

// Each place where two free guests could be let into the loop, with those two in order.
fn bulges(line: [Guest], free: [Guest]) -> List<(Int, List<Guest>)> {
  outside = free.filter(guest => not line.has(guest))
  var found = List<(Int, List<Guest>)>()
  for i, guest in line {
    beside_next = neighbors_among(outside, line[(i + 1) % line.size])
    for a in neighbors_among(outside, guest) {
      for b in neighbors_among(beside_next, a) { found.push((i + 1, [a, b])) }
    }
  }

  found
}
