// All of the player's marks on one act: the ink, and the suppositions that are pencilled over it.
//
// Here and on the page, *ink* is the marks that count, *pencil* is one supposition's own marks, and
// *notes* are the two together.
import ./grid { Crowd, Gap, gap_count }
import ./holds { Holds, fewer_holds_leave_room }
import ./notes { Mark, Notes, same_marks_make_same_notes }

pub const letter_count = 6

// A supposition's letter, where 0 is A.
pub type Letter = Int where 0 <= it < letter_count

pub const letters: List<Letter> = [0, 1, 2, 3, 4, 5]

// One supposition's own marks, without the ink.
pub type Pencil = [Mark; gap_count]

// Each open supposition is kept together with the ink, as Notes. So nobody can have more than two
// handholds in the two of them.
pub type Worksheet { pub readonly ink: Notes, pub readonly supposed: [Notes?; letter_count] }
  // No supposition changes an inked gap.
  claim every letter: Letter {
    if @supposed[letter] is some(notes) { notes.builds_on(@ink) }
  }

pub fn Worksheet.new(ink: Notes) -> Worksheet {
  claim result.ink == ink and every letter: Letter { not result.is_open(letter) }

  Worksheet { ink, supposed: [none; letter_count] }
}

pub fn Worksheet.is_open(self, letter: Letter) -> Bool { @supposed[letter] is not none }

pub fn Worksheet.open_letters(self) -> List<Letter> {
  claim every letter: Letter { result.has(letter) == @is_open(letter) }

  letters.filter(letter => @is_open(letter))
}

// The supposition that's on the stage when the player has chosen this one.
pub fn Worksheet.staged(self, chosen_letter: Letter?) -> Letter? {
  claim (result is none) == every letter: Letter { not @is_open(letter) }
  claim if chosen_letter is some(letter) and @is_open(letter) {
    result == letter
  } else if result is some(first) {
    @is_open(first) and every letter: Letter { letter >= first or not @is_open(letter) }
  }

  if chosen_letter is some(letter) and @is_open(letter) { return letter }
  letters.first_where(letter => @is_open(letter))
}

pub fn Worksheet.is_supposing(self) -> Bool { @staged(none) is not none }

// The ink together with this supposition.
pub fn Worksheet.notes(self, letter: Letter?) -> Notes {
  claim result.builds_on(@ink)

  if letter is some(open) and @supposed[open] is some(notes) { notes } else { @ink }
}

pub fn Worksheet.pencil_at(self, letter: Letter, gap: Gap) -> Mark {
  if @ink.mark_at(gap) == :blank { @notes(letter).mark_at(gap) } else { :blank }
}

// The gaps that are marked in pencil while this supposition, or none, is on the stage.
pub fn Worksheet.pencilled(self, letter: Letter?, crowd: Crowd) -> List<Gap> {
  staged = letter else return []
  crowd.gaps().filter(gap => @pencil_at(staged, gap) != :blank)
}

// This is none unless the supposition is open.
pub fn Worksheet.pencil(self, letter: Letter) -> Pencil? {
  claim (result is none) == not @is_open(letter)
  claim if result is some(pencil) {
    every gap: Gap { pencil[gap] == @pencil_at(letter, gap) }
  }

  if not @is_open(letter) { return none }
  var pencil = [Mark.blank; gap_count]
  for gap in 0..gap_count { pencil[gap] = @pencil_at(letter, gap) }
  pencil
}

fn Worksheet.count_pencil(self, letter: Letter, crowd: Crowd) -> Int {
  claim result == @notes(letter).count_marks(crowd) - @ink.count_marks(crowd)

  crowd.gaps().count(gap => @pencil_at(letter, gap) != :blank)
}

pub fn Worksheet.count_marks(self, crowd: Crowd) -> Int {
  // The ink counts once, and a pencil mark counts once for each supposition that has it.
  claim result
    == @ink.count_marks(crowd)
      + letters.sum(letter => @notes(letter).count_marks(crowd) - @ink.count_marks(crowd))

  @ink.count_marks(crowd) + letters.sum(letter => @count_pencil(letter, crowd))
}

// Whether the two have the same ink, and the same suppositions under every other letter.
pub spec fn Worksheet.differs_only_in(self, letter: Letter, other: Worksheet) -> Bool {
  @ink == other.ink
    and every rest: Letter { rest == letter or @supposed[rest] == other.supposed[rest] }
}

// Opens an empty supposition under the first free letter.
pub fn Worksheet.suppose(edit self) -> Letter? {
  claim (result is none) == every letter: Letter { old @is_open(letter) }
  claim if result is some(opened) {
    not (old self).is_open(opened)
      and (every letter: Letter { letter >= opened or @is_open(letter) })
      and @supposed[opened] == @ink
      and @differs_only_in(opened, old self)
  } else {
    identical(self, old self)
  }

  letter = try letters.first_where(letter => not @is_open(letter))
  @supposed[letter] = @ink
  letter
}

pub fn Worksheet.drop(edit self, letter: Letter) {
  claim not @is_open(letter) and @differs_only_in(letter, old self)

  @supposed[letter] = none
}

pub fn Worksheet.is_locked(self, gap: Gap) -> Bool {
  claim result == (@ink.mark_at(gap) != :blank and any letter: Letter { @is_open(letter) })

  @ink.mark_at(gap) != :blank and @is_supposing()
}

// Marks a gap in the staged supposition, or in ink if none is open. Returns false, and does
// nothing, if the gap is locked or the mark would give someone a third handhold.
pub fn Worksheet.set(edit self, chosen_letter: Letter?, gap: Gap, mark: Mark) -> ignorable Bool {
  spec staged = old @staged(chosen_letter)
  spec before = (old self).notes(staged)
  claim result
    == (not old @is_locked(gap)
      and (mark != :held or before.holds.has(gap) or before.holds.can_join(gap)))
  claim if result { @notes(staged).mark_at(gap) == mark } else { identical(self, old self) }
  claim every other: Gap {
    other == gap or @notes(staged).mark_at(other) == before.mark_at(other)
  }

  claim every letter: Letter { @is_open(letter) == old @is_open(letter) }
  claim if staged is some(letter) { @differs_only_in(letter, old self) }

  // Whichever letter is asked for, the ink can't change while any supposition is open.
  claim @ink == old @ink or every letter: Letter { not @is_open(letter) }

  letter = @staged(chosen_letter) else return @ink.set(gap, mark)
  var notes = @notes(letter)
  if @is_locked(gap) or not notes.set(gap, mark) { return false }
  @supposed[letter] = notes
  true
}

// Turns one supposition's pencil into ink, and discards them all.
pub fn Worksheet.inking(self, letter: Letter) -> Worksheet {
  claim result.ink.builds_on(@ink) and every other: Letter { not result.is_open(other) }
  claim every gap: Gap {
    if @ink.mark_at(gap) == :blank { result.ink.mark_at(gap) == @pencil_at(letter, gap) }
  }

  Worksheet(@notes(letter))
}

// Whether two or more suppositions are open, and every one has this pencil mark.
pub spec fn Worksheet.all_share(self, gap: Gap, mark: Mark) -> Bool {
  mark != :blank
    and (any a: Letter, b: Letter { a != b and @is_open(a) and @is_open(b) })
    and every letter: Letter { not @is_open(letter) or @pencil_at(letter, gap) == mark }
}

// Inks just the pencil marks that every supposition has, and discards them all. This is none if
// there's nothing to ink.
pub fn Worksheet.inking_shared(self) -> Worksheet? {
  claim (result is none) == not any gap: Gap, mark: Mark { @all_share(gap, mark) }
  claim if result is some(inked) {
    (every letter: Letter { not inked.is_open(letter) }) and every gap: Gap {
      inked.ink.mark_at(gap)
        == if @all_share(gap, :held) {
          Mark.held
        } else if @all_share(gap, :apart) {
          Mark.apart
        } else {
          @ink.mark_at(gap)
        }
    }
  }

  // If any one of the suppositions is right, then nothing wrong is inked.
  claim every letter: Letter, truth: Holds {
    if result is some(inked) and @is_open(letter) and @notes(letter).allows(truth) {
      inked.ink.allows(truth)
    }
  }

  first = try @staged(none)
  if not letters.any(letter => letter != first and @is_open(letter)) { return none }
  var shared = @notes(first)
  for gap in 0..gap_count {
    invariant every other: Gap {
      shared.mark_at(other)
        == if other < gap and not @all_agree_with(first, other) {
          Mark.blank
        } else {
          @notes(first).mark_at(other)
        }
    }

    if not @all_agree_with(first, gap) { shared.set(gap, :blank) }
  }

  prove every gap: Gap {
    shared.mark_at(gap)
      == if @all_share(gap, :held) {
        Mark.held
      } else if @all_share(gap, :apart) {
        Mark.apart
      } else {
        @ink.mark_at(gap)
      }
  }

  if shared == @ink { none } else { Worksheet(shared) }
}

fn Worksheet.all_agree_with(self, first: Letter, gap: Gap) -> Bool {
  claim result == every letter: Letter {
    not @is_open(letter) or @pencil_at(letter, gap) == @pencil_at(first, gap)
  }

  letters.all(letter => not @is_open(letter) or @pencil_at(letter, gap) == @pencil_at(first, gap))
}

// Whether these notes are the ink with just this pencil added, on gaps that the ink leaves blank.
pub spec fn is_overlay(notes: Notes, ink: Notes, pencil: Pencil) -> Bool {
  every gap: Gap {
    if pencil[gap] == :blank {
      notes.mark_at(gap) == ink.mark_at(gap)
    } else {
      ink.mark_at(gap) == :blank and notes.mark_at(gap) == pencil[gap]
    }
  }
}

// Puts these marks under a letter. Returns false, and does nothing, unless they all fit the ink.
pub fn Worksheet.restore(edit self, letter: Letter, pencil: Pencil) -> ignorable Bool {
  claim @differs_only_in(letter, old self)
  claim if result {
    @is_open(letter) and is_overlay(@notes(letter), @ink, pencil)
  } else {
    identical(self, old self) and every notes: Notes { not is_overlay(notes, @ink, pencil) }
  }

  var notes = @ink
  for gap in 0..gap_count {
    invariant every other: Gap {
      if other < gap and pencil[other] != :blank {
        @ink.mark_at(other) == :blank and notes.mark_at(other) == pencil[other]
      } else {
        notes.mark_at(other) == @ink.mark_at(other)
      }
    }

    if pencil[gap] == :blank { continue }
    if @ink.mark_at(gap) != :blank or not notes.set(gap, pencil[gap]) { return false }
  }

  @supposed[letter] = notes
  true
}

// Whether these notes have just the pencil's mark on a gap, unless that's inked, or is a handhold
// for which they have no hand free.
pub spec fn has_what_fits(gap: Gap, notes: Notes, ink: Notes, mark: Mark) -> Bool {
  if ink.mark_at(gap) != :blank {
    notes.mark_at(gap) == ink.mark_at(gap)
  } else {
    notes.mark_at(gap) == mark
      or (mark == :held and notes.mark_at(gap) == :blank and not notes.holds.can_join(gap))
  }
}

// Puts under a letter as much of this pencil as fits the ink.
pub fn Worksheet.restore_what_fits(edit self, letter: Letter, pencil: Pencil) {
  claim @is_open(letter) and @differs_only_in(letter, old self)
  claim every gap: Gap { has_what_fits(gap, @notes(letter), @ink, pencil[gap]) }

  // If it all fits, it's all there.
  claim every whole: Notes {
    if is_overlay(whole, @ink, pencil) { @notes(letter) == whole }
  }

  var notes = @ink
  for gap in 0..gap_count {
    invariant every other: Gap {
      if other < gap {
        has_what_fits(other, notes, @ink, pencil[other])
      } else {
        notes.mark_at(other) == @ink.mark_at(other)
      }
    }

    spec earlier = notes.holds
    if @ink.mark_at(gap) == :blank { notes.set(gap, pencil[gap]) }
    prove notes.holds.includes(earlier)
  }

  prove every whole: Notes {
    if is_overlay(whole, @ink, pencil) { notes == whole }
  } by {
    fewer_holds_leave_room(notes.holds, whole.holds)
    same_marks_make_same_notes(notes, whole)
  }

  @supposed[letter] = notes
}

// Whether the same letters are open, and each has all of its earlier pencil that fits, and no more.
pub spec fn Worksheet.keeps_pencil_of(self, earlier: Worksheet) -> Bool {
  every letter: Letter {
    @is_open(letter) == earlier.is_open(letter) and every gap: Gap {
      has_what_fits(gap, @notes(letter), @ink, earlier.pencil_at(letter, gap))
    }
  }
}

// The same suppositions, over other ink. A pencil mark goes only if its gap is now inked, or if it
// would give someone a third handhold.
pub fn Worksheet.with_ink(self, ink: Notes) -> Worksheet {
  claim result.ink == ink and result.keeps_pencil_of(self)

  var sheet = Worksheet(ink)
  for letter in 0..letter_count {
    if @pencil(letter) is some(pencil) { sheet.restore_what_fits(letter, pencil) }
  }

  sheet
}

// Pencil that's right always fits ink that's right.
pub proof fn right_pencil_fits(before: Worksheet, after: Worksheet, letter: Letter, truth: Holds) {
  claim if after.keeps_pencil_of(before)
      and after.ink.builds_on(before.ink)
      and after.ink.allows(truth)
      and before.notes(letter).allows(truth) {
    after.notes(letter).allows(truth) and after.notes(letter).builds_on(before.notes(letter))
  }

  fewer_holds_leave_room(after.notes(letter).holds, truth)
}

// The suppositions that have lost a pencil mark since `earlier`, with no ink in its place.
pub fn Worksheet.thinned_since(self, earlier: Worksheet, crowd: Crowd) -> List<Letter> {
  @open_letters().filter(letter => crowd.gaps().any(gap => {
    earlier.pencil_at(letter, gap) != :blank and @notes(letter).mark_at(gap) == :blank
  }))
}
