// What somebody believes about each gap: that hands are held across it, that they aren't, or
// nothing yet. The player keeps notes, and so does the solver.
import ./grid { Crowd, Gap, gap_count }
import ./holds { Holds }

pub type Mark = blank | held | apart

pub type Notes { pub readonly holds: Holds, pub readonly is_apart: [Bool; gap_count] }
  claim every gap: Gap { not (@holds.has(gap) and @is_apart[gap]) }

// Whether the notes would be right, if this were the real arrangement.
pub spec fn Notes.allows(self, arrangement: Holds) -> Bool {
  every gap: Gap {
    (if @holds.has(gap) { arrangement.has(gap) })
      and (if @is_apart[gap] { not arrangement.has(gap) })
  }
}

// Whether these notes have every mark that the earlier ones had.
pub spec fn Notes.builds_on(self, earlier: Notes) -> Bool {
  every gap: Gap {
    earlier.mark_at(gap) == :blank or @mark_at(gap) == earlier.mark_at(gap)
  }
}

// All that's known at first is that nobody holds hands outside the crowd.
pub fn Notes.new(crowd: Crowd) -> Notes {
  claim every gap: Gap {
    result.mark_at(gap) == if crowd.has_gap(gap) { Mark.blank } else { Mark.apart }
  }

  var is_apart = [false; gap_count]
  for gap in 0..gap_count { is_apart[gap] = not crowd.has_gap(gap) }
  Notes { holds: Holds(), is_apart }
}

pub fn Notes.mark_at(self, gap: Gap) -> Mark {
  if @holds.has(gap) { :held } else if @is_apart[gap] { :apart } else { :blank }
}

// There's nothing more to notes than their marks.
pub proof fn same_marks_make_same_notes(a: Notes, b: Notes) {
  claim (a == b) == every gap: Gap { a.mark_at(gap) == b.mark_at(gap) }
}

pub fn Notes.count_marks(self, crowd: Crowd) -> Int {
  // Handholds and crosses count alike, but not the gaps that are outside the crowd.
  claim result
    == crowd.gaps().count(gap => @holds.has(gap)) + crowd.gaps().count(gap => @is_apart[gap])

  crowd.gaps().count(gap => @mark_at(gap) != :blank)
}

// Returns false, and does nothing, if the mark would give someone a third handhold.
pub fn Notes.set(edit self, gap: Gap, mark: Mark) -> ignorable Bool {
  claim result == (mark != :held or old (@holds.has(gap) or @holds.can_join(gap)))
  claim if result { @mark_at(gap) == mark } else { identical(self, old self) }
  claim every other: Gap { other == gap or @mark_at(other) == old @mark_at(other) }

  if mark != :held {
    @holds.part(gap)
  } else if @holds.can_join(gap) {
    @holds.join(gap)
  } else {
    return @holds.has(gap)
  }

  @is_apart[gap] = mark == :apart
  true
}

// A gap is open while it could go either way. It isn't once it's marked, or once a guest beside it
// has both hands full.
pub fn Notes.is_open(self, gap: Gap) -> Bool {
  claim every arrangement: Holds {
    if not result and @allows(arrangement) { arrangement.has(gap) == @holds.has(gap) }
  }

  not @is_apart[gap] and @holds.can_join(gap)
}

pub fn Notes.open_gaps(self) -> List<Gap> {
  claim every gap: Gap { result.has(gap) == @is_open(gap) }

  var gaps = List<Gap>()
  for gap in 0..gap_count {
    if @is_open(gap) { gaps.push(gap) }
  }

  gaps
}

// These notes, with one open gap decided.
pub fn Notes.deciding(self, gap: Gap, is_held: Bool) -> Notes {
  claim every arrangement: Holds {
    if @allows(arrangement) and arrangement.has(gap) == is_held { result.allows(arrangement) }
  }

  claim if @is_open(gap) {
    result.mark_at(gap) == if is_held { Mark.held } else { Mark.apart }
  }

  claim every other: Gap { other == gap or result.mark_at(other) == @mark_at(other) }

  var notes = self
  notes.set(gap, if is_held { :held } else { :apart })
  notes
}

// Clicking a gap goes round the marks in this order.
pub table next_mark(mark: Mark) -> Mark {
  :blank => :held
  :held  => :apart
  :apart => :blank
}
