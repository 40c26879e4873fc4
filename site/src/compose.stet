// Makes up puzzles. Nothing here needs to be trusted, since `Puzzle.of` has the last word.
import random { Rng }
import ./clue { Clue }
import ./deduce { Effort }
import ./grid { Crowd, Gap, across, gaps_around }
import ./groups
import ./holds { Holds }
import ./notes { Notes }
import ./puzzle { Puzzle }
import ./rival
import ./secrets
import ./trial { Trial }

const candidates_per_trial = 16
const max_rounds = 60

// In choosing a trial, each route to weigh counts for as much as settling this many gaps.
const gaps_per_route = 5

// A puzzle can be solved with the recipe's effort. At some point it makes the player weigh at least
// `min_routes` routes at once.
pub data Recipe { crowd: Crowd, longest: Int, effort: Effort, min_routes: Int }

pub fn compose(recipe: Recipe, seed: Int) -> Puzzle {
  var rng = random.new(seed)
  loop {
    secret = secrets.join_hands(recipe.crowd, recipe.longest, edit rng)
    clues = choose_clues(recipe, secret, edit rng) else continue
    needed = without_spares(clues, recipe)
    if is_solvable(needed, recipe.crowd, Effort {
      ..recipe.effort,
      routes: recipe.min_routes - 1,
    }) {
      continue
    }

    trials = needed.map(clue => clue.trial)
    if Puzzle.of(recipe.crowd, secret, trials, recipe.effort) is some(puzzle) { return puzzle }
  }
}

// Adds trials until the solver can finish. Each one has to rule out a competing arrangement.
fn choose_clues(recipe: Recipe, secret: Holds, edit rng: Rng) -> List<Clue>? {
  var clues = opening_clues(recipe.crowd, secret, edit rng), known = Notes(recipe.crowd)
  for _ in 0..max_rounds {
    known = deduce.solve(clues, known, recipe.effort)
    open = known.open_gaps()
    if open.is_empty() { return clues }

    var candidates = List<Clue>()
    for _ in 0..candidates_per_trial {
      gap = open[rng.below(open.size)]
      candidates.push(Clue.observe(trial_near(gap, recipe.crowd, secret, edit rng), secret))
    }

    best = most_telling(candidates, known, recipe) else continue
    if rival.find_rival(best, clues, known, recipe.crowd, secret) is none { return none }
    clues.push(best)
  }

  none
}

// The show opens by sending the tingle through each large group. Such a trial usually has too many
// routes to use at once, so the player has to come back to it.
fn opening_clues(crowd: Crowd, secret: Holds, edit rng: Rng) -> List<Clue> {
  var clues = List<Clue>()
  for group in groups.groups_in(secret, crowd) {
    if group.members.size < 5 { continue }
    source = group.members[rng.below(group.members.size)]
    clues.push(Clue.observe(Trial { source }, secret))
  }

  clues
}

// A trial of the group on one side of this gap. Whoever steps out is near that group but may not be
// in it, so that the choice doesn't give a handhold away.
fn trial_near(gap: Gap, crowd: Crowd, secret: Holds, edit rng: Rng) -> Trial {
  side = if rng.chance(0.5) { grid.first_guest(gap) } else { grid.second_guest(gap) }
  members = groups.group_of(side, secret).members
  source = members[rng.below(members.size)]
  if rng.chance(0.2) { return Trial { source } }

  nearby = members.flat_map(member => gaps_around(member).map(way => across(way, member)))
  Trial {
    source,
    absent: rng.choice(nearby.filter(guest => crowd.has_guest(guest) and guest != source)),
  }
}

// The clue that leaves the fewest gaps open, with a preference for those that take some thought.
fn most_telling(candidates: [Clue], known: Notes, recipe: Recipe) -> Clue? {
  scored = candidates.filter_map(clue => {
    deduction = try deduce.deduce_from(clue, known, recipe.effort)
    left_open = deduce.with_findings(known, deduction.findings).open_gaps().size
    (clue, left_open - gaps_per_route * min(deduction.routes.size, recipe.min_routes))
  })

  scored.min_by(((_, score)) => score).map(((clue, _)) => clue)
}

// Drops each clue that the solver can do without. The late ones go first, since they're the
// easiest.
fn without_spares(clues: [Clue], recipe: Recipe) -> List<Clue> {
  var kept: List<Clue> = clues
  for i in reverse 0..clues.size {
    others = kept[..i] + kept[i + 1..]
    if is_solvable(others, recipe.crowd, recipe.effort) { kept = others }
  }

  kept
}

fn is_solvable(clues: [Clue], crowd: Crowd, effort: Effort) -> Bool {
  deduce.solve(clues, Notes(crowd), effort).open_gaps().is_empty()
}
