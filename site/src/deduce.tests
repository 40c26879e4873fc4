import ./grid { Crowd, Guest }
import ./helpers { between }
import ./trial { Trial }

const plenty = Effort { routes: 100, steps: 1000 }
const blank = Notes(Crowd { rows: 2, columns: 3 })

// 0 - 1   2
//     |
// 6   7   8
const secret = Holds.along([[0, 1, 7]])

fn observe(source: Guest, absent: Guest?) -> Clue { Clue.observe(Trial { source, absent }, secret) }

test "every route that gives the counts is listed" {
  routes = routes_for(observe(0, none), blank, plenty) else panic("too hard")
  expect routes.map(route => route.holds) == [Holds.along([[6, 0, 1]]), Holds.along([[0, 1, 7]])]
}

// The tingle has no need of the handhold that closes a ring, so the ring isn't a fifth route.
test "four guests in a square can all be reached by four routes" {
  square = Notes(Crowd { rows: 2, columns: 2 })
  clue = Clue.observe(Trial { source: 0 }, Holds.along([[0, 1, 7, 6, 0]]))
  routes = routes_for(clue, square, plenty) else panic("too hard")
  chains: List<List<Guest>> = [[6, 0, 1, 7], [1, 0, 6, 7], [0, 6, 7, 1], [0, 1, 7, 6]]
  expect routes.map(route => route.holds) == chains.map(chain => Holds.along([chain]))
}

test "only what all the routes share is marked" {
  deduction = deduce_from(observe(0, none), blank, plenty) else panic("nothing was found")
  expect deduction.findings == [
    Finding { gap: between(0, 1), is_held: true },
    Finding { gap: between(1, 2), is_held: false },
    Finding { gap: between(6, 7), is_held: false },
  ]
}

test "a trial with too many routes is left for later" {
  expect routes_for(observe(0, none), blank, Effort { routes: 1, steps: 1000 }) is none
  expect routes_for(observe(0, none), blank, Effort { routes: 100, steps: 3 }) is none
}

test "the solver comes back to a clue once another has narrowed it down" {
  clues = [observe(0, none), observe(6, none), observe(2, none)]
  solved = solve(clues, blank, Effort { routes: 1, steps: 1000 })
  expect solved.holds == secret and solved.open_gaps().is_empty()
  expect solve([], blank, plenty) == blank
}
