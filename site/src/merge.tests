import json
import test_tabs { BrowserTab, css, open_tab, wait }
import ./attempt { Supposition }
import ./helpers {
  Work, click_each, count_marked, letters_of, mark_of, pair_at, progress_json, stage_letter,
  store_work, tally,
}
import ./lessons
import ./programme { Act }

with test_tabs

// In Lesson 1, gaps 0, 1 and 31 are all beside Basil, and gap 6 is between Hattie and Ivor.
const lesson = lessons.puzzle(1)

// Lesson 1 with these handholds in ink, in supposition A and in supposition B.
fn holding(ink: [Gap], a: List<Gap>? = none, b: List<Gap>? = none) -> Attempt {
  var attempt = Attempt { held: ink }
  for letter, pencil in [a, b] {
    attempt.suppositions[letter] = pencil.map(held => Supposition { held, apart: [] })
  }

  attempt
}

fn merge(seen: Attempt, wanted: Attempt, newest: Attempt, misfit: Misfit = :dropped) -> Attempt {
  change = Change { seen: seen.worksheet(lesson), wanted: wanted.worksheet(lesson), misfit }
  after_edit(newest, change, lesson)
}

test "a pencil mark from a tab that's behind joins the newer ones, unless it doesn't fit" {
  (seen, wanted) = (holding([], a: []), holding([], a: [31]))
  expect merge(seen, wanted, holding([], a: [0], b: [6])) == holding([], a: [0, 31], b: [6])
  full = holding([0], a: [1])
  expect merge(seen, wanted, full) == full

  // The other tab has inked A, so the mark starts a new one and stays out of the ink.
  expect merge(seen, wanted, holding([0])) == holding([0], a: [31])
}

test "a tab that's behind neither empties nor drops a supposition that it hasn't seen" {
  (blank, opened) = (holding([]), holding([], a: []))
  newest = holding([], a: [0], b: [6])
  expect merge(blank, opened, newest) == newest
  expect merge(opened, blank, newest) == holding([], b: [6])
  expect merge(blank, holding([6]), newest) == holding([6], a: [0])
}

test "a newer supposition that doesn't fit the new ink is dropped or trimmed, as the change says" {
  (seen, wanted) = (holding([], a: []), holding([0, 1], a: []))
  newest = holding([], a: [6, 31], b: [6])
  expect merge(seen, wanted, newest, misfit: :dropped) == holding([0, 1], b: [6])
  expect merge(seen, wanted, newest, misfit: :trimmed) == holding([0, 1], a: [6], b: [6])
}

// A tab that's frozen, or in the back/forward cache, misses what the others save.
test "a tab that hasn't heard of another's marks doesn't rub them out" {
  tab = open_tab("/?act=lessons-2")
  missed = Work { held: ["Mabel and Ned"], apart: ["Clara and Ivor"] }
  store_work(tab, "lessons-2", missed, is_heard: false)
  tab.click("Ada and Basil")
  expect tab.is_disabled("Undo")
  tab.reload()
  expect mark_of(tab, "Ada and Basil") == "holding hands"
  expect mark_of(tab, "Mabel and Ned") == "holding hands"
  expect mark_of(tab, "Clara and Ivor") == "not holding hands"
}

test "a mark from a tab that's behind can win the act, but can't take a third hand" {
  tab = open_tab("/")
  tab.click("Mute")
  missed = Work {
    held: ["Ada and Basil", "Basil and Clara", "Hattie and Ivor", "Mabel and Ned", "Gus and Mabel"],
  }

  store_work(tab, "lessons-1", missed, is_heard: false)
  (pair, wins) = each(("Ivor and Opal", true), ("Basil and Hattie", false))
  tab.click(pair)
  expect tally(tab)[0] == "3 open chains" and tab.is_visible("Bravo!") == wins
  if not wins { expect mark_of(tab, pair) == "not marked" }
  tab.click("Programme")
  expect tab.texts(css(".score"))[0] == if wins { "1 of 3 solved" } else { "0 of 3 solved" }
}

test "inking in a tab that's behind leaves a supposition that it hasn't seen" {
  (tab, other) = (open_tab("/"), open_tab("/"))
  click_each(tab, ["Suppose", "Ada and Basil"])
  missed = Work { pencilled: [["Ada and Basil"], ["Gus and Mabel"]] }
  store_work(tab, "lessons-1", missed, is_heard: false)
  tab.click("Ink it")
  wait(100ms)
  for it in [tab, other] {
    expect mark_of(it, "Ada and Basil") == "holding hands" and letters_of(it) == "[B]"
    expect mark_of(it, "Gus and Mabel") == "holding hands, in pencil" and count_marked(it) == 2
    expect it.is_disabled("Undo")
  }
}

test "a hint from a tab that's behind keeps the newer suppositions, and all of them that fits" {
  tab = open_tab("/")
  click_each(tab, ["Suppose", "Hint"])
  missed = Work {
    pencilled: [["Ada and Basil", "Hattie and Ivor"], ["Mabel and Ned", "Basil and Hattie"]],
  }

  store_work(tab, "lessons-1", missed, is_heard: false)
  tab.click("Mark it for me")
  expect letters_of(tab) == "[A] B" and tab.is_disabled("Undo")
  tab.reload()
  for (letter, pair) in [("A", "Hattie and Ivor"), ("B", "Mabel and Ned")] {
    stage_letter(tab, letter)
    expect mark_of(tab, "Ada and Basil") == "holding hands"
    expect mark_of(tab, pair) == "holding hands, in pencil" and count_marked(tab) == 5
  }
}

test "such a hint gives no notice about the pencil that gives way to it unseen" {
  (tab, other) = (open_tab("/"), open_tab("/"))
  click_each(tab, ["Suppose", "Hint"])
  missed = Work { pencilled: [["Basil and Hattie", "Hattie and Ivor"]] }
  store_work(tab, "lessons-1", missed, is_heard: false)
  tab.click("Mark it for me")
  wait(100ms)
  for it in [tab, other] {
    for pair in ["Ada and Basil", "Basil and Clara"] { expect mark_of(it, pair) == "holding hands" }
    for pair in ["Ada and Gus", "Clara and Ivor"] {
      expect mark_of(it, pair) == "not holding hands"
    }

    expect mark_of(it, "Hattie and Ivor") == "holding hands, in pencil" and count_marked(it) == 5
    expect it.count(css(".toast")) == 0
  }
}

// The hint takes both of Basil's hands, and the other tab's pencil needs one.
test "a hint that's taken with none open drops a newer supposition that doesn't fit" {
  tab = open_tab("/")
  tab.click("Hint")
  missed = Work { pencilled: [["Basil and Hattie", "Mabel and Ned"], ["Mabel and Ned"]] }
  store_work(tab, "lessons-1", missed, is_heard: false)
  tab.click("Mark it for me")
  expect letters_of(tab) == "[B]"
}

// The rest of this file plays at random while another tab marks, heard or not. Gaps 0 and 1 are
// Lesson 2's top row, and 31 is Basil's third.
const act = Act { room: :lessons, number: 2 }
const riddle = act.puzzle()
const contested: List<Gap> = [0, 1, 31]

type Spot = Int where 0 <= it < 3
type Here = click(Spot) | drag | suppose | drop | clear | undo | redo
type Elsewhere = nothing | missed(Spot, is_cross: Bool) | heard(Spot, is_cross: Bool)
type Turns = List<(Elsewhere, Here)> where it.size <= 5

// A mark in ink has no letter.
data Made { letter: Letter?, gap: Gap, mark: Mark }

fn stored_attempt(tab: BrowserTab) -> Attempt {
  text = tab.stored(:local, "progress") else return Attempt {}
  json.parse(text).at("attempts").at(act.id()).decode<Attempt>()
}

fn is_stored(made: Made, tab: BrowserTab) -> Bool {
  sheet = stored_attempt(tab).worksheet(riddle)
  made.mark
    == if made.letter is some(it) {
      sheet.pencil_at(it, made.gap)
    } else {
      sheet.ink.mark_at(made.gap)
    }
}

// Saves a mark as another tab would, and returns it unless it was there already or didn't fit.
fn mark_elsewhere(tab: BrowserTab, spot: Spot, is_cross: Bool, is_heard: Bool) -> Made? {
  attempt = stored_attempt(tab)
  seen = attempt.worksheet(riddle)
  made = Made {
    letter: seen.staged(none),
    gap: contested[spot],
    mark: if is_cross { :apart } else { :held },
  }

  var wanted = copy seen
  if not wanted.set(made.letter, made.gap, made.mark) or wanted == seen { return none }
  marked = json.encode(after_edit(attempt, Change { seen, wanted }, riddle))
  tab.store(:local, "progress", progress_json([(act.id(), marked)]), is_heard: is_heard)
  made
}

fn expect_undo_to_spare_others(turns: [(Elsewhere, Here)]) {
  tab = open_tab("/?act={act.id()}")

  // A mark that's changed and changed back can't be told from this tab's own, so the other tab
  // marks each gap once.
  var theirs = List<Made>(), used = Set<Spot>()
  for (elsewhere, here) in turns + [(Elsewhere.nothing, Here.undo); 2] {
    if elsewhere is :missed(spot, is_cross) | :heard(spot, is_cross) and not used.has(spot) {
      used.add(spot)
      if mark_elsewhere(tab, spot, is_cross, elsewhere is :heard(_, _)) is some(made) {
        theirs.push(made)
      }
    }

    theirs.retain(made => is_stored(made, tab))
    match here {
      :click(spot) => tab.click(pair_at(contested[spot]))
      :drag => {
        tab.point_at(css(".scene"), 70.0, 76.0)
        tab.pointer_down()
        tab.point_at(css(".scene"), 310.0, 76.0)
        tab.pointer_up()
      }
      :suppose => tab.press("s")
      :drop => if tab.is_enabled("Drop it") { tab.click("Drop it") }
      :clear => if tab.is_enabled("Clear") { click_each(tab, ["Clear", "Rub them out"]) }
      :undo => tab.press("ctrl+z")
      :redo => tab.press("ctrl+shift+z")
    }

    if here is :undo | :redo { expect theirs.filter(made => not is_stored(made, tab)) == [] }
    theirs.retain(made => is_stored(made, tab))
  }
}

test "Undo and Redo never take back a mark that another tab made" (turns: Turns) {
  set_time_limit(120s)
  expect_undo_to_spare_others(turns)
}

test "they don't when this tab has made the same mark, having missed the other's" {
  expect_undo_to_spare_others([(:missed(0, false), each(Here.click(0), Here.drag))])
}

test "they don't when the mark came after the step that's undone or redone" {
  expect_undo_to_spare_others(
    each<List<(Elsewhere, Here)>>(
      [(:nothing, :click(0)), (:missed(0, true), :undo)],
      [(:nothing, :suppose), (:missed(0, false), :undo)],
      [(:nothing, :click(0)), (:nothing, :undo), (:missed(0, true), :redo)],
    )
  )
}

test "a tab that's behind can still undo a mark of its own, once" {
  tab = open_tab("/?act={act.id()}")
  click_each(tab, ["Ned and Opal", "Ada and Basil"])
  expect mark_elsewhere(tab, 1, false, false) is not none
  tab.click("Undo")
  expect mark_of(tab, "Ada and Basil") == "not marked" and count_marked(tab) == 2
  expect tab.is_disabled("Undo") and tab.is_disabled("Redo")
}
