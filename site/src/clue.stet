// A trial with its result, and what that says about somebody's notes.
import ./grid { Gap, Guest, Line, across, floor_size, gaps_around, guest_count }
import ./holds { Holds }
import ./notes { Notes }
import ./trial { Counts, Ripple, Trial, connected_in_row, is_connected }

pub data Clue { trial: Trial, counts: Counts }

// Whether the trial would have come out this way, if this were the real arrangement.
pub spec fn Clue.fits(self, arrangement: Holds) -> Bool {
  every row: Line { @counts[row] == connected_in_row(arrangement, @trial, row) }
}

pub spec fn all_fit(clues: [Clue], arrangement: Holds) -> Bool {
  every clue in clues { clue.fits(arrangement) }
}

// Runs a trial, and writes down the result.
pub fn Clue.observe(trial: Trial, secret: Holds) -> Clue {
  claim result.trial == trial and result.fits(secret)

  Clue { trial, counts: trial.counts(secret) }
}

pub fn Clue.is_explained_by(self, arrangement: Holds) -> Bool {
  claim result == @fits(arrangement)

  @trial.counts(arrangement) == @counts
}

// A clue is settled when the notes explain it, however their open gaps turn out.
pub type Verdict = contradicted | settled | turns_on(Gap)

pub spec fn Clue.is_settled_by(self, notes: Notes) -> Bool {
  @fits(notes.holds) and every arrangement: Holds {
    if notes.allows(arrangement) { @fits(arrangement) }
  }
}

// Whether the marks already make more jump in some row than really did.
pub spec fn Clue.is_exceeded_by(self, notes: Notes) -> Bool {
  any row: Line { connected_in_row(notes.holds, @trial, row) > @counts[row] }
}

// Whether the gap is open, and would take the tingle from a guest who jumps to someone new.
pub spec fn leads_onward(gap: Gap, notes: Notes, trial: Trial) -> Bool {
  (first, second) = (grid.first_guest(gap), grid.second_guest(gap))
  notes.is_open(gap)
    and is_connected(notes.holds, trial, first) != is_connected(notes.holds, trial, second)
    and trial.absent != first
    and trial.absent != second
}

pub spec fn is_hemmed_in(notes: Notes, trial: Trial) -> Bool {
  every gap: Gap { not leads_onward(gap, notes, trial) }
}

pub fn Clue.judge(self, notes: Notes) -> Verdict {
  claim if result == :settled { @is_settled_by(notes) }

  // It's left undecided just while the tingle has somewhere to go, and hasn't gone too far.
  claim (result is :turns_on(_)) == not (@is_exceeded_by(notes) or is_hemmed_in(notes, @trial))
  claim if result is :turns_on(gap) { leads_onward(gap, notes, @trial) }

  // A clue is only called contradicted if there's no way of finishing the notes that explains it.
  claim every arrangement: Holds {
    if result == :contradicted and notes.allows(arrangement) { not @fits(arrangement) }
  }

  ripple = @trial.ripple(notes.holds)
  counts = ripple.counts()
  if has_too_many(counts, @counts) {
    prove every arrangement: Holds {
      if notes.allows(arrangement) { not @fits(arrangement) }
    } by {
      trial.more_holds_reach_more(notes.holds, arrangement, @trial)
    }

    return :contradicted
  }

  if way_onward(notes, @trial, ripple) is some(gap) { return :turns_on(gap) }
  prove every arrangement: Holds {
    if notes.allows(arrangement) { @fits(arrangement) == (counts == @counts) }
  } by {
    trial.more_holds_reach_more(notes.holds, arrangement, @trial)
    trial.stays_inside(ripple, arrangement, @trial)
  }

  if counts == @counts { :settled } else { :contradicted }
}

// How the player's marks are doing against a clue.
pub type Standing = unexplained | explained | contradicted

pub fn Clue.standing(self, notes: Notes) -> Standing {
  claim (result == :explained) == @fits(notes.holds)
  claim (result == :contradicted)
    == (not @fits(notes.holds) and (@is_exceeded_by(notes) or is_hemmed_in(notes, @trial)))
  claim every arrangement: Holds {
    if result == :contradicted and notes.allows(arrangement) { not @fits(arrangement) }
  }

  if @is_explained_by(notes.holds) { return :explained }
  if @judge(notes) == :contradicted { :contradicted } else { :unexplained }
}

// How the marks are doing against a whole notebook. It's given the cards, and not the secret.
pub fn standing_of_all(clues: [Clue], notes: Notes) -> Standing {
  claim (result == :explained) == all_fit(clues, notes.holds)
  claim (result == :contradicted) == any clue in clues { clue.standing(notes) == :contradicted }

  // Marks that could still be made to fit every card are never said to clash.
  claim every arrangement: Holds {
    if notes.allows(arrangement) and all_fit(clues, arrangement) { result != :contradicted }
  }

  var overall = Standing.explained
  for clue in clues {
    standing = clue.standing(notes)
    if standing == :contradicted { return standing }
    if standing == :unexplained { overall = standing }
  }

  overall
}

fn has_too_many(counts: Counts, limits: Counts) -> Bool {
  claim result == any row: Line { counts[row] > limits[row] }

  for row in 0..floor_size {
    if counts[row] > limits[row] { return true }
  }

  false
}

// An open gap across which the tingle might go on to someone new.
fn way_onward(notes: Notes, trial: Trial, ripple: Ripple) -> Gap? {
  claim if result is some(gap) {
    notes.is_open(gap)
      and ripple.reaches(grid.first_guest(gap)) != ripple.reaches(grid.second_guest(gap))
      and (ripple.reaches(grid.first_guest(gap)) or trial.absent != grid.first_guest(gap))
      and (ripple.reaches(grid.second_guest(gap)) or trial.absent != grid.second_guest(gap))
  }

  claim if result is none {
    every guest: Guest, gap: Gap {
      if ripple.reaches(guest) and grid.touches(gap, guest) and notes.is_open(gap) {
        ripple.reaches(across(gap, guest)) or trial.absent == across(gap, guest)
      }
    }
  }

  for guest in 0..guest_count {
    if not ripple.reaches(guest) { continue }
    for gap in gaps_around(guest) {
      neighbor = across(gap, guest)
      is_new = not ripple.reaches(neighbor) and trial.absent != neighbor
      if is_new and notes.is_open(gap) { return gap }
    }
  }

  none
}
