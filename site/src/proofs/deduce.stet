// The invariants and lemmas behind the claims in deduce.stet.
part of deduce

// The start of a route, which may yet come to nothing.
spec fn is_begun(route: Notes, notes: Notes, trial: Trial) -> Bool {
  route.builds_on(notes) and adds_only_jumpers(route.holds, notes, trial)
}

// The two ways of deciding a gap disagree with each other, and with whatever the route did.
proof fn forks(route: Notes, gap: Gap, parted: Notes, joined: Notes, notes: Notes, trial: Trial) {
  require is_begun(route, notes, trial) and leads_onward(gap, route, trial)
  require parted.mark_at(gap) == :apart and joined.mark_at(gap) == :held
  require every other: Gap {
    other == gap
      or (parted.mark_at(other) == route.mark_at(other)
        and joined.mark_at(other) == route.mark_at(other))
  }

  claim is_begun(parted, notes, trial) and is_begun(joined, notes, trial)
  claim disagree(parted, joined)
  claim every other: Notes {
    if disagree(other, route) { disagree(other, parted) and disagree(other, joined) }
  }

  more_holds_reach_more(route.holds, parted.holds, trial)
  more_holds_reach_more(route.holds, joined.holds, trial)
  crosses_every_handhold(joined.holds, trial, gap)
}

// A route is drawn without its crosses, and what's true of the routes stays true of the drawings.
proof fn survive_drawing(routes: [Notes], drawn: [Holds], clue: Clue, notes: Notes) {
  require drawn.size == routes.size and every i in 0..routes.size { drawn[i] == routes[i].holds }
  require are_exclusive(routes) and every route in routes { is_route(route, clue, notes) }
  require every arrangement: Holds {
    if notes.allows(arrangement) and clue.fits(arrangement) { one_allows(routes, arrangement) }
  }

  claim are_real(drawn, clue, notes)
  claim are_distinct(drawn)
  claim are_all(drawn, clue, notes)
}
