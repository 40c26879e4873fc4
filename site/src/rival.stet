// Looks for a competing arrangement, which is what gives a trial its purpose.
import ./clue { Clue, Verdict, all_fit }
import ./grid { Crowd }
import ./holds { Holds }
import ./notes { Notes }

const max_steps = 300

// Whether the rival survives every earlier clue, and is ruled out by this one.
pub spec fn separates(clue: Clue, rival: Holds, earlier: [Clue], crowd: Crowd) -> Bool {
  rival.is_within(crowd) and all_fit(earlier, rival) and not clue.fits(rival)
}

// This is none if the clue says nothing new, or if the search takes too long to tell. It starts
// from `known`, which is what has been deduced from the earlier clues.
pub fn find_rival(
  clue: Clue,
  earlier: [Clue],
  known: Notes,
  crowd: Crowd,
  secret: Holds,
) -> Holds? {
  claim if result is some(rival) { separates(clue, rival, earlier, crowd) }

  rival = try search(clue, earlier, known, secret)
  is_competing = rival.is_within(crowd) and earlier.all(other => other.is_explained_by(rival))
  if is_competing and not clue.is_explained_by(rival) { rival } else { none }
}

// The secret's side of each gap is tried first, so that the rival is a near miss.
fn search(clue: Clue, earlier: [Clue], known: Notes, secret: Holds) -> Holds? {
  var pending: List<Notes> = [known]
  for _ in 0..max_steps {
    notes = try pending.pop()
    verdict = judge_all(earlier, notes)
    if verdict == :contradicted { continue }

    match if verdict == :settled { clue.judge(notes) } else { verdict } {
      :contradicted => return finish_like(secret, notes)
      :settled => continue
      :turns_on(gap) => {
        pending.push(notes.deciding(gap, not secret.has(gap)))
        pending.push(notes.deciding(gap, secret.has(gap)))
      }
    }
  }

  none
}

fn judge_all(clues: [Clue], notes: Notes) -> Verdict {
  var overall = Verdict.settled
  for clue in clues {
    verdict = clue.judge(notes)
    if verdict == :contradicted { return verdict }
    if overall == :settled { overall = verdict }
  }

  overall
}

fn finish_like(secret: Holds, notes: Notes) -> Holds {
  var rival = notes.holds
  for gap in secret.gaps() {
    if notes.is_open(gap) { rival.join(gap) }
  }

  rival
}
