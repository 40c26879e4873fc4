// What happens in a trial: who feels the tingle, how soon, and how many jump in each row.
import json { Json }
import ./grid { Crowd, Gap, Guest, Line, floor_size, guest_at, guest_count }
import ./holds { Holds }

part proofs/trial

// One guest gets the tingle, and another may have stepped out.
pub data Trial { source: Guest, absent: Guest? = none } where absent != source
pub Trial is Json

pub fn Trial.is_among(self, crowd: Crowd) -> Bool {
  claim result == every guest: Guest {
    if guest == @source or guest == @absent { crowd.has_guest(guest) }
  }

  crowd.has_guest(@source) and crowd.has_guest(@absent else @source)
}

// How many guests jumped in each row, from the top.
pub type Counts = [Int; floor_size]

// Whether the guest is joined to the source by at most this many handholds, none of them with the
// guest who stepped out.
spec fn is_within(holds: Holds, trial: Trial, guest: Guest, steps: Int) -> Bool {
  if guest == trial.source { return true }
  if steps <= 0 or trial.absent == guest { return false }
  any other: Guest {
    holds.joins(other, guest) and is_within(holds, trial, other, steps - 1)
  }
}

pub spec fn is_connected(holds: Holds, trial: Trial, guest: Guest) -> Bool {
  any steps: Size { is_within(holds, trial, guest, steps) }
}

// Whether the shortest way from the source to the guest crosses this many handholds.
pub spec fn is_at_distance(holds: Holds, trial: Trial, guest: Guest, distance: Size) -> Bool {
  is_within(holds, trial, guest, distance)
    and every fewer in 0..distance { not is_within(holds, trial, guest, fewer) }
}

pub spec fn connected_in_row(holds: Holds, trial: Trial, row: Line) -> Int {
  range_list(0, floor_size).count(column => is_connected(holds, trial, guest_at(row, column)))
}

// The beat on which each guest jumps, if they do. The source jumps on beat 0, and the tingle
// crosses one handhold with each beat after that.
pub data Ripple { beats: [Size?; guest_count] }

pub fn Ripple.reaches(self, guest: Guest) -> Bool { @beats[guest] is not none }

// This is only of use for a guest who's reached.
pub fn Ripple.beat_of(self, guest: Guest) -> Size { @beats[guest] else 0 }

// The guest holds the hand of someone who jumped on the beat before.
pub spec fn is_passed_to(ripple: Ripple, holds: Holds, guest: Guest) -> Bool {
  any other: Guest {
    holds.joins(other, guest)
      and ripple.reaches(other)
      and ripple.beat_of(other) + 1 == ripple.beat_of(guest)
  }
}

// The source jumps first, and everyone else gets the tingle from someone.
pub spec fn spreads_by_hand(ripple: Ripple, holds: Holds, trial: Trial) -> Bool {
  ripple.beats[trial.source] == 0 and every guest: Guest {
    if ripple.reaches(guest) and guest != trial.source { is_passed_to(ripple, holds, guest) }
  }
}

// The tingle has crossed every handhold of this guest's that it can.
pub spec fn has_passed_on(ripple: Ripple, holds: Holds, trial: Trial, guest: Guest) -> Bool {
  every other: Guest {
    if holds.joins(guest, other) and trial.absent != other { ripple.reaches(other) }
  }
}

pub fn Trial.ripple(self, holds: Holds) -> Ripple {
  // A trial reaches exactly the guests who are still connected to its source.
  claim every guest: Guest { result.reaches(guest) == is_connected(holds, self, guest) }

  // Whoever has stepped out feels nothing.
  claim if @absent is some(absent) { not result.reaches(absent) }

  // A guest's beat is their distance from the source, by the shortest way that's left.
  claim every guest: Guest {
    if result.beats[guest] is some(beat) { is_at_distance(holds, self, guest, beat) }
  }

  claim never panics
  claim terminates
  claim spreads_by_hand(result, holds, self)
  claim result.reaches(@source)
  claim every guest: Guest {
    if result.reaches(guest) { has_passed_on(result, holds, self, guest) }
  }

  var ripple = Ripple { beats: [none; guest_count] }
  ripple.beats[@source] = 0
  var reached: List<Guest> = [@source], done: Size = 0
  while done < reached.size {
    // Everyone on the list is connected.
    invariant done <= reached.size and is_sound(ripple, reached, holds, self)

    // Those who are done have passed the tingle on in time.
    invariant every i in 0..done { is_prompt(ripple, holds, self, reached[i]) }
    invariant is_queue(ripple, reached, done) and spreads_by_hand(ripple, holds, self)
    invariant is_short(ripple, reached)
    decreases guest_count - done

    guest = reached[done]
    beat = ripple.beats[guest] else panic("a guest was reached on no beat")
    partners = holds.partners(guest)
    for at, partner in partners {
      invariant is_sound(ripple, reached, holds, self)
      invariant done < reached.size and reached[done] == guest and ripple.beats[guest] == beat
      invariant is_queue(ripple, reached, done) and spreads_by_hand(ripple, holds, self)
      invariant every i in 0..done { is_prompt(ripple, holds, self, reached[i]) }
      invariant every i in 0..at { @absent == partners[i] or ripple.reaches(partners[i]) }

      if @absent == partner or ripple.reaches(partner) { continue }
      ripple.beats[partner] = beat + 1
      reached.push(partner)
    }

    done += 1
  }

  prove every steps: Size {
    every guest: Guest {
      if is_within(holds, self, guest, steps) {
        ripple.reaches(guest) and ripple.beat_of(guest) <= steps
      }
    }
  } by {
    nobody_is_late(ripple, holds, self, steps)
  }

  ripple
}

// The ripple as it stands on a beat.
pub fn Ripple.until(self, now: Int) -> Ripple {
  claim every guest: Guest {
    result.beats[guest] == if @beat_of(guest) <= now { @beats[guest] } else { none }
  }

  var shown = self
  for edit beat in shown.beats {
    if (beat else 0) > now { beat = none }
  }

  shown
}

pub fn Ripple.last_beat(self) -> Int {
  // A replay goes on until everyone has jumped, and no longer.
  claim every guest: Guest { @beat_of(guest) <= result }
  claim any guest: Guest { @beat_of(guest) == result }

  @beats.filter_map(beat => beat).max() else 0
}

pub fn Ripple.count_in_row(self, row: Line) -> Int {
  claim result == range_list(0, floor_size).count(column => @reaches(guest_at(row, column)))

  var count = 0
  for column in 0..floor_size {
    if @reaches(guest_at(row, column)) { count += 1 }
  }

  count
}

pub fn Ripple.counts(self) -> Counts {
  claim every row: Line { result[row] == @count_in_row(row) }

  var counts: Counts = [0; floor_size]
  for row in 0..floor_size { counts[row] = @count_in_row(row) }
  counts
}

// What the audience sees of a trial.
pub fn Trial.counts(self, holds: Holds) -> Counts {
  claim every row: Line { result[row] == connected_in_row(holds, self, row) }

  @ripple(holds).counts()
}

// The tingle can't get out of a group whose members hold hands only with each other, or with the
// guest who stepped out.
pub proof fn stays_inside(group: Ripple, holds: Holds, trial: Trial) {
  require group.reaches(trial.source)
  require every guest: Guest {
    if group.reaches(guest) { has_passed_on(group, holds, trial, guest) }
  }

  claim every row: Line {
    connected_in_row(holds, trial, row) <= group.count_in_row(row)
  }

  prove every steps: Size {
    every guest: Guest {
      if is_within(holds, trial, guest, steps) { group.reaches(guest) }
    }
  } by {
    leaves_nobody_out(group, holds, trial, steps)
  }
}

// Whoever is connected to the source is on the same side as it of any line that no handhold
// crosses.
pub proof fn stays_among(guests: [Guest], holds: Holds, trial: Trial) {
  require every a: Guest, b: Guest {
    if holds.joins(a, b) { guests.has(a) == guests.has(b) }
  }

  claim every guest: Guest {
    if is_connected(holds, trial, guest) { guests.has(guest) == guests.has(trial.source) }
  }

  prove every steps: Size {
    every guest: Guest {
      if is_within(holds, trial, guest, steps) { guests.has(guest) == guests.has(trial.source) }
    }
  } by {
    stays_among_for(guests, holds, trial, steps)
  }
}

// Of two guests who hold hands and have both stayed in, both jump or neither does.
pub proof fn crosses_every_handhold(holds: Holds, trial: Trial, gap: Gap) {
  require holds.has(gap)
  require trial.absent != grid.first_guest(gap) and trial.absent != grid.second_guest(gap)

  claim is_connected(holds, trial, grid.first_guest(gap))
    == is_connected(holds, trial, grid.second_guest(gap))

  prove holds.joins(grid.first_guest(gap), grid.second_guest(gap))
  prove trial.ripple(holds).reaches(grid.first_guest(gap))
    == trial.ripple(holds).reaches(grid.second_guest(gap))
}

// Joining more hands never makes fewer guests jump.
pub proof fn more_holds_reach_more(fewer: Holds, more: Holds, trial: Trial) {
  require every gap: Gap {
    if fewer.has(gap) { more.has(gap) }
  }

  claim every guest: Guest {
    if is_connected(fewer, trial, guest) { is_connected(more, trial, guest) }
  }

  claim every row: Line {
    connected_in_row(fewer, trial, row) <= connected_in_row(more, trial, row)
  }

  prove every steps: Size {
    every guest: Guest {
      if is_within(fewer, trial, guest, steps) { is_within(more, trial, guest, steps) }
    }
  } by {
    stays_within(fewer, more, trial, steps)
  }
}
