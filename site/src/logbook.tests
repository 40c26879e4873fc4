import ./lessons

// Its own trials begin with guest 12, and its crowd is three wide.
const lesson = lessons.puzzle(2)

fn from(source: Int) -> Trial { Trial { source } }

test "a repeat costs nothing, an outsider is refused, and so is a fourth extra" {
  var logbook = Logbook(lesson, [])
  expect logbook.call(from(12)) and logbook.calls_left() == 3
  expect not logbook.call(from(3)) and not logbook.call(Trial { source: 0, absent: 18 })
  expect logbook.call(from(0)) and logbook.call(from(0)) and logbook.calls_left() == 2
  expect logbook.call(from(1)) and logbook.call(from(6)) and not logbook.call(from(7))
  expect logbook.call(from(1)) and logbook.extras == [from(0), from(1), from(6)]
}

test "a saved trial that breaks the rules doesn't use up a call" {
  saved = [35, 0, 0, 12, 1, 6, 7].map(source => from(source))
  expect Logbook(lesson, saved).extras == [from(0), from(1), from(6)]
}
