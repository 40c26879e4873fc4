// A puzzle that's fair. There's no way to make one that breaks the rules below.
import ./clue { Clue, all_fit }
import ./deduce { Effort }
import ./grid { Crowd }
import ./holds { Holds }
import ./notes { Notes }
import ./rival { separates }
import ./trial { Trial }

pub type Puzzle {
  pub readonly crowd: Crowd,
  pub readonly secret: Holds,
  pub readonly clues: List<Clue>,
  pub readonly rivals: List<Holds>,
}
  // The same handholds return after each trial, so one arrangement accounts for them all.
  claim @secret.is_within(@crowd) and all_fit(@clues, @secret)

  // No other arrangement does.
  claim every other: Holds {
    if other.is_within(@crowd) and all_fit(@clues, other) { other == @secret }
  }

  // There's a trial to put on the stage, and no trial names anyone from outside the crowd.
  claim @clues.size >= 1 and every clue in @clues { clue.trial.is_among(@crowd) }

  // Each trial separates the secret from a rival that the trials before it had left standing.
  claim @rivals.size == @clues.size
  claim every i in 0..@clues.size { separates(@clues[i], @rivals[i], @clues[..i], @crowd) }

// This is none unless every trial has a purpose, and together they give away the whole secret to
// someone who makes that much effort.
pub fn Puzzle.of(crowd: Crowd, secret: Holds, trials: [Trial], effort: Effort) -> Puzzle? {
  claim if result is some(puzzle) {
    puzzle.crowd == crowd
      and puzzle.secret == secret
      and puzzle.clues.size == trials.size
      and every i in 0..trials.size { puzzle.clues[i].trial == trials[i] }
  }

  if not secret.is_within(crowd) { return none }
  if trials.is_empty() or not trials.all(trial => trial.is_among(crowd)) { return none }
  clues = trials.map(trial => Clue.observe(trial, secret))
  var rivals = List<Holds>(), known = Notes(crowd)
  for i, clue in clues {
    rivals.push(try rival.find_rival(clue, clues[..i], known, crowd, secret))
    known = deduce.solve(clues[..i + 1], known, effort)
  }

  if not known.open_gaps().is_empty() { return none }
  Puzzle { crowd, secret, clues, rivals }
}

// Marks are judged by the trials alone, as the player would judge them.
pub fn Puzzle.is_solved_by(self, guess: Holds) -> Bool {
  claim result == (guess == @secret)

  guess.is_within(@crowd) and @clues.all(clue => clue.is_explained_by(guess))
}
