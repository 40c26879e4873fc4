// How a change to the marks is saved, even by a tab that's *behind*: one that has missed another
// tab's saves.
//
// Three versions of the marks take part, and they have these names throughout:
//
//   seen     what this tab was showing
//   wanted   what the player turned that into
//   newest   what's saved by now, which differs from `seen` just when the tab is behind
//
// To save `wanted` as it is would rub out the other tab's work. So it's saved only where it differs
// from `seen`, and `newest` stays everywhere else:
//
// 1. `merge_ink` does that gap by gap, and leaves out a handhold for which no hand is free.
// 2. `merge_supposition` then lays each supposition over that ink. If the player's change to one
//    doesn't fit, the newest pencil stays. If that doesn't fit either, the change's `misfit` says
//    what becomes of it.
// 3. An Undo or a Redo is merged in the same way, but isn't saved unless `spares_unseen_marks`.
//
// In a tab that's up to date, the same steps give just `wanted`.
import ./attempt { Attempt }
import ./grid { Crowd, Gap, gap_count }
import ./holds { fewer_holds_leave_room }
import ./notes { Mark, Notes, same_marks_make_same_notes }
import ./puzzle { Puzzle }
import ./worksheet { Letter, Pencil, Worksheet, is_overlay, letter_count }

// What becomes of a supposition that doesn't fit the merged ink. It's dropped whole, or it's
// trimmed of just the marks that don't fit.
pub type Misfit = dropped | trimmed

pub data Change { seen: Worksheet, wanted: Worksheet, misfit: Misfit = :dropped }

// What's saved after any change but an Undo or a Redo.
pub fn after_edit(newest: Attempt, change: Change, puzzle: Puzzle) -> Attempt {
  spec seen = change.seen
  spec wanted = change.wanted
  spec newest_ink = newest.ink(puzzle.crowd)

  // No ink is touched but what the player changed.
  claim every gap: Gap {
    if seen.ink.mark_at(gap) == wanted.ink.mark_at(gap) {
      result.ink(puzzle.crowd).mark_at(gap) == newest_ink.mark_at(gap)
    }
  }

  // Each change is kept, unless it would give someone a third handhold.
  claim every gap: Gap {
    if puzzle.crowd.has_gap(gap) and seen.ink.mark_at(gap) != wanted.ink.mark_at(gap) {
      is_kept_or_refused(gap, wanted.ink, result.ink(puzzle.crowd))
    }
  }

  // None is refused if the player had seen the newest marks.
  claim every gap: Gap {
    if seen.ink == newest_ink and puzzle.crowd.has_gap(gap) {
      result.ink(puzzle.crowd).mark_at(gap) == wanted.ink.mark_at(gap)
    }
  }

  // If the player had seen the newest marks, the suppositions are read back as they left them.
  claim every letter: Letter {
    if seen == newest.worksheet(puzzle)
        and result.ink(puzzle.crowd) == wanted.ink
        and wanted.ink.holds != puzzle.secret {
      result.worksheet(puzzle).supposed[letter] == wanted.supposed[letter]
    }
  }

  // A win is recorded just when the saved ink is the secret. No win or call is forgotten.
  claim result.was_solved == (newest.was_solved or result.ink(puzzle.crowd).holds == puzzle.secret)
  claim result.own_trials == newest.own_trials

  merged = merge_sheet(newest.worksheet(puzzle), change, puzzle.crowd)
  var saved = newest.with_marks(merged, puzzle.crowd)
  prove every gap: Gap {
    saved.ink(puzzle.crowd).mark_at(gap) == merged.ink.mark_at(gap)
  }

  proof fewer_holds_leave_room(merged.ink.holds, change.wanted.ink.holds)
  if puzzle.is_solved_by(merged.ink.holds) { saved.was_solved = true }
  proof same_marks_make_same_notes(saved.ink(puzzle.crowd), merged.ink)
  saved
}

// Undo and Redo change nothing if they'd take back what another tab has done since.
pub fn after_undo_or_redo(newest: Attempt, change: Change, puzzle: Puzzle) -> Attempt {
  spec seen = change.seen
  spec newest_sheet = newest.worksheet(puzzle)

  // Every mark that the player hadn't seen is still there, in ink or in its supposition.
  claim every gap: Gap {
    if newest_sheet.ink.mark_at(gap) != seen.ink.mark_at(gap) {
      result.worksheet(puzzle).ink.mark_at(gap) == newest_sheet.ink.mark_at(gap)
    }
  }

  claim every letter: Letter, gap: Gap {
    if newest_sheet.pencil_at(letter, gap) != seen.pencil_at(letter, gap) {
      result.worksheet(puzzle).pencil_at(letter, gap) == newest_sheet.pencil_at(letter, gap)
    }
  }

  // If the player had seen the newest marks, it's saved like any other change.
  claim if seen == newest_sheet { result == after_edit(newest, change, puzzle) }

  merged = after_edit(newest, change, puzzle)
  is_harmless = spares_unseen_marks(merged.worksheet(puzzle), newest.worksheet(puzzle), change.seen)
  if is_harmless { merged } else { newest }
}

fn merge_sheet(newest: Worksheet, change: Change, crowd: Crowd) -> Worksheet {
  spec seen = change.seen
  spec wanted = change.wanted
  claim result.ink == merge_ink(newest.ink, seen.ink, wanted.ink, crowd)

  // In a tab that's up to date, the suppositions come out just as they were wanted.
  claim if newest == seen and result.ink == wanted.ink {
    every letter: Letter { result.supposed[letter] == wanted.supposed[letter] }
  }

  // Work on one supposition leaves the others alone.
  claim every letter: Letter {
    if seen.ink == wanted.ink and seen.supposed[letter] == wanted.supposed[letter] {
      result.supposed[letter] == newest.supposed[letter]
    }
  }

  var merged = Worksheet(merge_ink(newest.ink, change.seen.ink, change.wanted.ink, crowd))
  prove if seen.ink == wanted.ink { merged.ink == newest.ink }

  for letter in 0..letter_count {
    invariant every other: Letter {
      if other >= letter {
        not merged.is_open(other)
      } else {
        is_merged(other, merged, newest, change)
      }
    }

    merge_supposition(edit merged, letter, newest, change)
  }

  merged
}

fn merge_ink(newest: Notes, seen: Notes, wanted: Notes, crowd: Crowd) -> Notes {
  claim every gap: Gap {
    if differ_at(gap, seen, wanted, crowd) {
      is_kept_or_refused(gap, wanted, result)
    } else {
      result.mark_at(gap) == newest.mark_at(gap)
    }
  }

  // Hands are parted first, since a new handhold may need them.
  var merged = newest
  for gap in 0..gap_count {
    invariant every other: Gap {
      is_done =
        other < gap and differ_at(other, seen, wanted, crowd) and not wanted.holds.has(other)
      merged.mark_at(other) == if is_done { wanted.mark_at(other) } else { newest.mark_at(other) }
    }

    if differ_at(gap, seen, wanted, crowd) and not wanted.holds.has(gap) {
      merged.set(gap, wanted.mark_at(gap))
    }
  }

  for gap in 0..gap_count {
    invariant every other: Gap {
      if not differ_at(other, seen, wanted, crowd) {
        merged.mark_at(other) == newest.mark_at(other)
      } else if other < gap or not wanted.holds.has(other) {
        is_kept_or_refused(other, wanted, merged)
      }
    }

    spec earlier = merged.holds
    if differ_at(gap, seen, wanted, crowd) and wanted.holds.has(gap) { merged.set(gap, :held) }
    prove merged.holds.includes(earlier)
    proof fewer_holds_leave_room(earlier, merged.holds)
  }

  merged
}

fn differ_at(gap: Gap, a: Notes, b: Notes, crowd: Crowd) -> Bool {
  crowd.has_gap(gap) and a.mark_at(gap) != b.mark_at(gap)
}

// Whether the notes have the mark that was wanted here, or else have no hand free for it.
spec fn is_kept_or_refused(gap: Gap, wanted: Notes, notes: Notes) -> Bool {
  notes.mark_at(gap) == wanted.mark_at(gap)
    or (wanted.holds.has(gap) and not notes.holds.can_join(gap))
}

// What `merge_sheet` claims of its suppositions, for one letter.
spec fn is_merged(letter: Letter, merged: Worksheet, newest: Worksheet, change: Change) -> Bool {
  (seen, wanted) = (change.seen, change.wanted)
  (if newest == seen and merged.ink == wanted.ink {
    merged.supposed[letter] == wanted.supposed[letter]
  })
    and (if merged.ink == newest.ink
        and seen.ink == wanted.ink
        and seen.supposed[letter] == wanted.supposed[letter] {
          merged.supposed[letter] == newest.supposed[letter]
        })
}

// Opens the letter over the merged ink, unless its supposition is to go.
fn merge_supposition(edit merged: Worksheet, letter: Letter, newest: Worksheet, change: Change) {
  proved require not merged.is_open(letter)
  claim merged.differs_only_in(letter, old merged) and is_merged(letter, merged, newest, change)

  Change { seen, wanted, misfit } = change
  if seen.pencil(letter) != wanted.pencil(letter) {
    if not wanted.is_open(letter) { return }
    pencil = merge_pencil(letter, newest, seen, wanted)
    prove if newest == seen { is_overlay(wanted.notes(letter), wanted.ink, pencil) }
    if merged.restore(letter, pencil) { return }
  }

  // The player left this one alone, or made a change that doesn't fit.
  pencil = newest.pencil(letter) else return
  prove if newest == seen and seen.pencil(letter) == wanted.pencil(letter) {
    is_overlay(wanted.notes(letter), wanted.ink, pencil)
  }

  match misfit {
    :dropped => merged.restore(letter, pencil)
    :trimmed => merged.restore_what_fits(letter, pencil)
  }
}

fn merge_pencil(letter: Letter, newest: Worksheet, seen: Worksheet, wanted: Worksheet) -> Pencil {
  var pencil = [Mark.blank; gap_count]
  for gap in 0..gap_count {
    mark = wanted.pencil_at(letter, gap)
    pencil[gap] = if mark != seen.pencil_at(letter, gap) {
      mark
    } else {
      newest.pencil_at(letter, gap)
    }
  }

  pencil
}

// Whether the merged marks still have all that the other tab has marked or rubbed out.
fn spares_unseen_marks(merged: Worksheet, newest: Worksheet, seen: Worksheet) -> Bool {
  claim result == every letter: Letter, gap: Gap { spares_gap(letter, gap, merged, newest, seen) }

  for letter in 0..letter_count {
    invariant every earlier: Letter, gap: Gap {
      earlier >= letter or spares_gap(earlier, gap, merged, newest, seen)
    }

    for gap in 0..gap_count {
      invariant every earlier: Gap {
        earlier >= gap or spares_gap(letter, earlier, merged, newest, seen)
      }

      if not spares_gap(letter, gap, merged, newest, seen) { return false }
    }
  }

  true
}

// The same for one gap, in the ink and in one supposition.
fn spares_gap(
  letter: Letter,
  gap: Gap,
  merged: Worksheet,
  newest: Worksheet,
  seen: Worksheet,
) -> Bool {
  (ink, pencil) = (newest.ink.mark_at(gap), newest.pencil_at(letter, gap))
  (ink == seen.ink.mark_at(gap) or ink == merged.ink.mark_at(gap))
    and (pencil == seen.pencil_at(letter, gap) or pencil == merged.pencil_at(letter, gap))
}
