import test_tabs { css, open_blank_tab }
import ./cast
import ./helpers { Work, pair_at, store_work }

test "each act has an id of its own, and leads to the next" {
  acts = all_acts()
  expect acts.size == 63
  for i, act in acts {
    expect Act.from_id(act.id()) == act
    expect act.next() == acts.get(i + 1)
  }

  expect Act.from_id("parlor-21") is none and Act.from_id("") is none
}

test "every act has a puzzle, with few enough trials to fit the notebook" {
  set_time_limit(120s)
  room = each(Room.lessons, Room.parlor, Room.salon, Room.hall)
  for act in room.acts() {
    puzzle = act.puzzle()
    expect 3 <= puzzle.clues.size <= 15
    for clue in puzzle.clues {
      expect puzzle.crowd.has_guest(clue.trial.source)
      expect puzzle.crowd.has_guest(clue.trial.absent else 0)
    }
  }
}

// People's saved marks and shared links belong to these puzzles, so a change to this file strands
// their work. Each line has an act's id, the gaps that are held in its secret, and its trials. In
// `13/14:002`, guest 13 gets the tingle, 14 steps out, and the rows' counts are 0, 0 and 2.
const pinned_acts: Str = embed "pinned_acts.txt"

data Pin { held: Text, trials: List<Text> }

fn pin_of(act: Act) -> Pin {
  for line in pinned_acts.lines() {
    [id, held, trials] = line.split_text(" | ").list() else panic("a pin is malformed")
    if id == act.id() {
      return Pin { held, trials: trials.words().map(word => Text(word)) }
    }
  }

  panic("the act isn't pinned")
}

test "every act has the secret and the trials that were pinned for it" {
  set_time_limit(120s)
  for act in each(Room.all).acts() {
    puzzle = act.puzzle()
    trials = puzzle.clues.map(clue => {
      absent = if clue.trial.absent is some(guest) { "/{guest}" } else { "" }
      counts = clue.counts[..puzzle.crowd.rows].map(count => "{count}").join("")
      "{clue.trial.source}{absent}:{counts}"
    })

    expect Pin { held: puzzle.secret.gaps().map(gap => "{gap}").join(","), trials } == pin_of(act)
  }
}

fn name_at(number: Str) -> Text {
  cast.name_of(number.to_int() else panic("that's not a guest"))
}

// What a pinned trial's card says to a screen reader.
fn card_for(pinned: Str) -> Text {
  (guests, some(counts)) = pinned.cut(':') else panic("a trial has no counts")
  (source, absent) = guests.cut('/')
  stepping_out = if absent is some(guest) { " while {name_at(guest)} steps out" } else { "" }
  rows = counts.bytes.map(digit => "{Char(digit)}").join(", ")
  "{name_at(source)} gets the tingle{stepping_out}. Jumped, by row: {rows}."
}

// Only a page test runs the JavaScript that players get.
test "on the page, every act shows its pinned trials, and its saved answer wins" with test_tabs {
  set_time_limit(120s)
  act = each(all_acts())
  pin = pin_of(act)
  tab = open_blank_tab()
  held = pin.held.split(',').list().map(gap => pair_at(gap.to_int() else panic("that's not a gap")))
  store_work(tab, act.id(), Work { held })
  tab.visit("/?act={act.id()}")
  expect tab.texts(css(".trial .sr-only")) == pin.trials.map(trial => card_for(trial))
  expect tab.is_visible("Bravo!")
}
