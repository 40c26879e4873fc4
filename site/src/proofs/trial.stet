// The invariants and lemmas behind the claims in trial.stet.
part of trial

// Everyone who has been given a beat is connected to the source, and is on the list.
spec fn is_sound(ripple: Ripple, reached: [Guest], holds: Holds, trial: Trial) -> Bool {
  ripple.reaches(trial.source) and every guest: Guest {
    if ripple.beats[guest] is some(beat) {
      is_within(holds, trial, guest, beat) and reached.has(guest)
    }
  }
}

// The list is in order of beats, and no beat is more than one past those that are still waiting.
spec fn is_queue(ripple: Ripple, reached: [Guest], done: Int) -> Bool {
  (every guest in reached { ripple.reaches(guest) }) and every j in 0..reached.size {
    every i in 0..j {
      ripple.beat_of(reached[i]) <= ripple.beat_of(reached[j])
        and if i >= done { ripple.beat_of(reached[j]) <= ripple.beat_of(reached[i]) + 1 }
    }
  }
}

// Whoever holds this guest's hand has jumped by the next beat, unless they've stepped out.
spec fn is_prompt(ripple: Ripple, holds: Holds, trial: Trial, guest: Guest) -> Bool {
  every other: Guest {
    if holds.joins(guest, other) and trial.absent != other {
      ripple.reaches(other) and ripple.beat_of(other) <= ripple.beat_of(guest) + 1
    }
  }
}

// If nobody is slow to pass the tingle on, it takes the shortest way to everyone.
proof fn nobody_is_late(ripple: Ripple, holds: Holds, trial: Trial, steps: Size) {
  require ripple.beats[trial.source] == 0
  require every guest: Guest {
    if ripple.reaches(guest) { is_prompt(ripple, holds, trial, guest) }
  }

  claim every guest: Guest {
    if is_within(holds, trial, guest, steps) {
      ripple.reaches(guest) and ripple.beat_of(guest) <= steps
    }
  }

  if steps > 0 { nobody_is_late(ripple, holds, trial, steps - 1) }
}

// Once everyone who was reached has passed the tingle on, nobody connected has been left out.
proof fn leaves_nobody_out(ripple: Ripple, holds: Holds, trial: Trial, steps: Size) {
  require ripple.reaches(trial.source)
  require every guest: Guest {
    if ripple.reaches(guest) { has_passed_on(ripple, holds, trial, guest) }
  }

  claim every guest: Guest {
    if is_within(holds, trial, guest, steps) { ripple.reaches(guest) }
  }

  if steps > 0 { leaves_nobody_out(ripple, holds, trial, steps - 1) }
}

proof fn stays_within(fewer: Holds, more: Holds, trial: Trial, steps: Size) {
  require every a: Guest, b: Guest {
    if fewer.joins(a, b) { more.joins(a, b) }
  }

  claim every guest: Guest {
    if is_within(fewer, trial, guest, steps) { is_within(more, trial, guest, steps) }
  }

  if steps > 0 { stays_within(fewer, more, trial, steps - 1) }
}

proof fn stays_among_for(guests: [Guest], holds: Holds, trial: Trial, steps: Size) {
  require every a: Guest, b: Guest {
    if holds.joins(a, b) { guests.has(a) == guests.has(b) }
  }

  claim every guest: Guest {
    if is_within(holds, trial, guest, steps) { guests.has(guest) == guests.has(trial.source) }
  }

  if steps > 0 { stays_among_for(guests, holds, trial, steps - 1) }
}

// Nobody is on the list twice, so neither it nor a beat can outgrow the floor.
spec fn is_short(ripple: Ripple, reached: [Guest]) -> Bool {
  reached.size == ripple.beats.count(beat => beat is not none)
    and every i in 0..reached.size { ripple.beat_of(reached[i]) <= i }
}
