import test_tabs { BrowserTab, css, open_blank_tab, open_tab, wait }
import ./helpers {
  Work, click_each, count_marked, json_of, letters_of, mark_of, pair_at, progress_json,
  stage_letter, store_work, tally,
}
import ./grid { Gap }
import ./notes { Mark }
import ./worksheet { Letter }

with test_tabs

test "marks outlast a reload, each act has its own, and the page opens at the latest" {
  tab = open_tab("/?act=lessons-2")
  click_each(tab, ["Ada and Basil", "Ned and Opal", "Ned and Opal"])
  tab.visit("/?act=lessons-1")
  expect mark_of(tab, "Ada and Basil") == "not marked"
  tab.close()
  later = open_tab("/")
  expect later.texts(css("h2")) == ["Lesson 2"]
  expect mark_of(later, "Ada and Basil") == "holding hands"
  expect mark_of(later, "Ned and Opal") == "not holding hands"
}

// Players have work stored in just this form.
test "ink, calls and suppositions are stored exactly so" {
  tab = open_tab("/")
  tab.click("Ada and Basil")
  tab.right_click("Ada and Gus")
  click_each(tab, ["Call your own trial", "Choose Ned", "Choose Opal"])
  click_each(tab, ["Suppose", "Suppose", "Hattie and Ivor"])
  tab.right_click("Ned and Opal")
  expect tab.stored(:local, "progress")
    == `{"attempts":{"lessons-1":{"held":[0],"apart":[30],"own_trials":[{"source":13,"absent":14}],"was_solved":false,"suppositions":[{"held":[],"apart":[]},{"held":[6],"apart":[11]},null,null,null,null]}},"latest_act":"lessons-1"}`
}

test "Undo and Redo step through the marks, and through Clear" {
  tab = open_tab("/")
  expect tab.is_disabled("Undo") and tab.is_disabled("Redo") and tab.is_disabled("Clear")
  click_each(tab, ["Ada and Basil", "Ned and Opal", "Clear", "Rub them out"])
  expect tally(tab)[0] == "0 open chains"
  tab.click("Undo")
  expect tally(tab)[0] == "2 open chains"
  tab.click("Undo")
  expect mark_of(tab, "Ned and Opal") == "not marked" and tally(tab)[0] == "1 open chain"
  tab.click("Redo")
  expect mark_of(tab, "Ned and Opal") == "holding hands"
  tab.click("Gus and Hattie")
  expect tab.is_disabled("Redo")
}

test "a refused handhold isn't a step to undo" {
  tab = open_tab("/")
  click_each(tab, ["Gus and Hattie", "Hattie and Ivor", "Basil and Hattie", "Undo"])
  expect mark_of(tab, "Hattie and Ivor") == "not marked"
}

test "two tabs share their marks, and neither can undo the other's" {
  (first, second) = (open_tab("/"), open_tab("/"))
  first.click("Ada and Basil")
  wait(100ms)
  second.click("Ned and Opal")
  wait(100ms)
  expect tally(first)[0] == "2 open chains" and tally(second)[0] == "2 open chains"
  expect first.is_disabled("Undo") and not second.is_disabled("Undo")
}

test "the game can be played when what's saved is nonsense" {
  tab = open_blank_tab()
  tab.store(:local, "progress", `{"attempts":{"lessons-1":{"held":[999]}}}`)
  tab.visit("/")
  tab.click("Ada and Basil")
  expect tally(tab)[0] == "1 open chain"
}

test "the game can be played when nothing can be saved" {
  tab = open_tab("/")
  tab.set_storage_full(true)
  click_each(tab, ["Ada and Basil", "Ned and Opal"])
  expect tally(tab)[0] == "2 open chains"
}

// A tab that's frozen, or in the back/forward cache, misses what the others save.
test "a tab that hasn't heard of another's marks doesn't rub them out" {
  tab = open_tab("/?act=lessons-2")
  missed = Work { held: ["Mabel and Ned"], apart: ["Clara and Ivor"] }
  store_work(tab, "lessons-2", missed, is_heard: false)
  tab.click("Ada and Basil")
  expect tab.is_disabled("Undo")
  tab.reload()
  expect mark_of(tab, "Ada and Basil") == "holding hands"
  expect mark_of(tab, "Mabel and Ned") == "holding hands"
  expect mark_of(tab, "Clara and Ivor") == "not holding hands"
}

test "a mark from a tab that's behind can win the act, but can't take a third hand" {
  tab = open_tab("/")
  tab.click("Mute")
  missed = Work {
    held: ["Ada and Basil", "Basil and Clara", "Hattie and Ivor", "Mabel and Ned", "Gus and Mabel"],
  }

  store_work(tab, "lessons-1", missed, is_heard: false)
  (pair, wins) = each(("Ivor and Opal", true), ("Basil and Hattie", false))
  tab.click(pair)
  expect tally(tab)[0] == "3 open chains" and tab.is_visible("Bravo!") == wins
  if not wins { expect mark_of(tab, pair) == "not marked" }
  tab.click("Programme")
  expect tab.texts(css(".score"))[0] == if wins { "1 of 3 solved" } else { "0 of 3 solved" }
}

test "work on another act in another tab doesn't take away Undo or a hint" {
  (tab, other) = (open_tab("/?act=lessons-2"), open_tab("/?act=lessons-1"))
  click_each(tab, ["Mabel and Ned", "Clear", "Rub them out", "Hint"])
  wait(100ms)
  other.click("Ada and Basil")
  wait(100ms)
  expect tab.is_visible("Mark it for me") and tab.is_enabled("Undo")
  tab.click("Undo")
  expect mark_of(tab, "Mabel and Ned") == "holding hands"
}

test "one act that can't be read doesn't take the others with it" {
  tab = open_blank_tab()
  damaged = progress_json([
    ("parlor-1", `{"own_trials":[{"source":99}]}`),
    ("lessons-2", json_of(Work { held: ["Mabel and Ned"], called: ["Ada"] })),
    ("lessons-3", `{"was_solved":true}`),
  ])

  tab.store(:local, "progress", damaged)
  tab.visit("/?act=lessons-2")
  tab.click("Ada and Basil")
  tab.reload()
  expect mark_of(tab, "Mabel and Ned") == "holding hands" and tab.is_visible("2 left")
  tab.click("Programme")
  expect tab.is_visible("Lesson 3, solved")

  // What couldn't be read is still there to be mended.
  expect tab.stored_keys(:local).any(key => tab.stored(:local, key) == damaged)
}

test "every act is read back, whatever has become of the rest" (
  attempts: List<Attempt>,
  place: u8,
  number: Int,
) {
  damage = each(
    "null",
    "{number}",
    `"text"`,
    "[]",
    `{"held":{}}`,
    `{"was_solved":7}`,
    `{"own_trials":[{}]}`,
    "\{\"apart\":[{number}]}",
    "\{\"own_trials\":[\{\"source\":1,\"absent\":{number}}]}",
  )

  var members = List<Text>()
  for i, attempt in attempts { members.push("\"act-{i}\":{json.encode(attempt)}") }
  members.insert(place % (members.size + 1), "\"damaged\":{damage}")
  (latest_json, latest_act) = each((`"act-0"`, "act-0"), ("7", ""))
  text = "\{\"attempts\":\{{members.join(",")}},\"latest_act\":{latest_json}}"
  progress = read_progress(text) else Progress {}
  for i, attempt in attempts { expect progress.attempts.get("act-{i}") == attempt }
  expect progress.latest_act == latest_act
}

test "a supposition that can't be read takes nothing else with it" {
  damage = each(
    "7",
    `"text"`,
    "[]",
    `{}`,
    `{"held":[1]}`,
    `{"held":[999],"apart":[]}`,
    `{"held":[],"apart":[-1]}`,
    `{"held":"x","apart":[]}`,
    `{"held":[1],"held":[2],"apart":[]}`,
  )

  good = `{"held":[1],"apart":[6]}`
  rest = `"held":[0],"own_trials":[{"source":1}],"was_solved":true`
  var kept = Attempt { held: [0], own_trials: [Trial { source: 1 }], was_solved: true }
  is_list = each(true, false)
  if is_list { kept.suppositions[1] = Supposition { held: [1], apart: [6] } }
  suppositions = if is_list { "[{damage},{good},null,null,null,null]" } else { Text(damage) }
  text = progress_json([("act", "\{\"suppositions\":{suppositions},{rest}}")])
  expect (read_progress(text) else Progress {}).attempts.get("act") == kept
}

test "work from before there were suppositions opens as ink" {
  tab = open_blank_tab()

  // The page wrote these four fields then.
  stored = `{"attempts":{"lessons-1":{"held":[0],"apart":[6],"own_trials":[],"was_solved":false}}}`
  tab.store(:local, "progress", stored)
  tab.visit("/")
  expect mark_of(tab, "Ada and Basil") == "holding hands" and letters_of(tab) == ""
  expect mark_of(tab, "Hattie and Ivor") == "not holding hands"
}

test "a tab keeps the supposition that it has on the stage, whatever another one opens" {
  (tab, other) = (open_tab("/"), open_tab("/"))
  tab.click("Hint")
  for (labels, letters) in [
    ("Suppose,Suppose", "[A] B"),
    ("Supposition A,Drop it", "[B]"),
    ("Suppose", "A [B]"),
  ] {
    for label in labels.split(',') { other.click(label) }
    wait(100ms)
    expect letters_of(tab) == letters and tab.count(css(".hint")) == 0
  }

  tab.click("Ada and Basil")
  wait(100ms)
  expect letters_of(other) == "[A] B" and mark_of(other, "Ada and Basil") == "not marked"
  expect other.is_disabled("Undo") and tab.is_enabled("Undo")
}

test "a hint from a tab that's behind keeps the newer suppositions, and all of them that fits" {
  tab = open_tab("/")
  click_each(tab, ["Suppose", "Hint"])
  missed = Work {
    pencilled: [["Ada and Basil", "Hattie and Ivor"], ["Mabel and Ned", "Basil and Hattie"]],
  }

  store_work(tab, "lessons-1", missed, is_heard: false)
  tab.click("Mark it for me")
  expect letters_of(tab) == "[A] B" and tab.is_disabled("Undo")
  tab.reload()
  for (letter, pair) in [("A", "Hattie and Ivor"), ("B", "Mabel and Ned")] {
    stage_letter(tab, letter)
    expect mark_of(tab, "Ada and Basil") == "holding hands"
    expect mark_of(tab, pair) == "holding hands, in pencil" and count_marked(tab) == 5
  }
}

test "such a hint gives no notice about the pencil that gives way to it unseen" {
  (tab, other) = (open_tab("/"), open_tab("/"))
  click_each(tab, ["Suppose", "Hint"])
  missed = Work { pencilled: [["Basil and Hattie", "Hattie and Ivor"]] }
  store_work(tab, "lessons-1", missed, is_heard: false)
  tab.click("Mark it for me")
  wait(100ms)
  for it in [tab, other] {
    for pair in ["Ada and Basil", "Basil and Clara"] { expect mark_of(it, pair) == "holding hands" }
    for pair in ["Ada and Gus", "Clara and Ivor"] {
      expect mark_of(it, pair) == "not holding hands"
    }

    expect mark_of(it, "Hattie and Ivor") == "holding hands, in pencil" and count_marked(it) == 5
    expect it.count(css(".toast")) == 0
  }
}

// The hint takes both of Basil's hands, and the other tab's pencil needs one.
test "a hint that's taken with none open drops a newer supposition that doesn't fit" {
  tab = open_tab("/")
  tab.click("Hint")
  missed = Work { pencilled: [["Basil and Hattie", "Mabel and Ned"], ["Mabel and Ned"]] }
  store_work(tab, "lessons-1", missed, is_heard: false)
  tab.click("Mark it for me")
  expect letters_of(tab) == "[B]"
}

test "inking in a tab that's behind leaves a supposition that it hasn't seen" {
  (tab, other) = (open_tab("/"), open_tab("/"))
  click_each(tab, ["Suppose", "Ada and Basil"])
  missed = Work { pencilled: [["Ada and Basil"], ["Gus and Mabel"]] }
  store_work(tab, "lessons-1", missed, is_heard: false)
  tab.click("Ink it")
  wait(100ms)
  for it in [tab, other] {
    expect mark_of(it, "Ada and Basil") == "holding hands" and letters_of(it) == "[B]"
    expect mark_of(it, "Gus and Mabel") == "holding hands, in pencil" and count_marked(it) == 2
    expect it.is_disabled("Undo")
  }
}

// The rest of this file plays at random while another tab marks, heard or not. Gaps 0 and 1 are
// Lesson 2's top row, and 31 is Basil's third.
const act = Act { room: :lessons, number: 2 }
const riddle = act.puzzle()
const contested: List<Gap> = [0, 1, 31]

type Spot = Int where 0 <= it < 3
type Here = click(Spot) | drag | suppose | drop | clear | undo | redo
type Elsewhere = nothing | missed(Spot, is_cross: Bool) | heard(Spot, is_cross: Bool)
type Turns = List<(Elsewhere, Here)> where it.size <= 5

// A mark in ink has no letter.
data Made { letter: Letter?, gap: Gap, mark: Mark }

fn stored_progress(tab: BrowserTab) -> Progress {
  read_progress(tab.stored(:local, "progress") else "\{}") else panic("that can't be read")
}

fn is_stored(made: Made, tab: BrowserTab) -> Bool {
  sheet = (stored_progress(tab).attempts.get(act.id()) else Attempt {}).worksheet(riddle)
  made.mark
    == if made.letter is some(it) {
      sheet.pencil_at(it, made.gap)
    } else {
      sheet.ink.mark_at(made.gap)
    }
}

// Saves a mark as another tab would, and returns it unless it was there already or didn't fit.
fn mark_elsewhere(tab: BrowserTab, spot: Spot, is_cross: Bool, is_heard: Bool) -> Made? {
  var progress = stored_progress(tab)
  seen = progress.work_on(act).worksheet(riddle)
  made = Made {
    letter: seen.staged(none),
    gap: contested[spot],
    mark: if is_cross { :apart } else { :held },
  }

  var wanted = copy seen
  if not wanted.set(made.letter, made.gap, made.mark) or wanted == seen { return none }
  edit attempt = progress.work_on(act)
  attempt = merge.after_edit(attempt, Change { seen, wanted }, riddle)
  tab.store(:local, "progress", json.encode(progress), is_heard: is_heard)
  made
}

fn expect_undo_to_spare_others(turns: [(Elsewhere, Here)]) {
  tab = open_tab("/?act={act.id()}")

  // A mark that's changed and changed back can't be told from this tab's own, so the other tab
  // marks each gap once.
  var theirs = List<Made>(), used = Set<Spot>()
  for (elsewhere, here) in turns + [(Elsewhere.nothing, Here.undo); 2] {
    if elsewhere is :missed(spot, is_cross) | :heard(spot, is_cross) and not used.has(spot) {
      used.add(spot)
      if mark_elsewhere(tab, spot, is_cross, elsewhere is :heard(_, _)) is some(made) {
        theirs.push(made)
      }
    }

    theirs.retain(made => is_stored(made, tab))
    match here {
      :click(spot) => tab.click(pair_at(contested[spot]))
      :drag => {
        tab.point_at(css(".scene"), 70.0, 76.0)
        tab.pointer_down()
        tab.point_at(css(".scene"), 310.0, 76.0)
        tab.pointer_up()
      }
      :suppose => tab.press("s")
      :drop => if tab.is_enabled("Drop it") { tab.click("Drop it") }
      :clear => if tab.is_enabled("Clear") { click_each(tab, ["Clear", "Rub them out"]) }
      :undo => tab.press("ctrl+z")
      :redo => tab.press("ctrl+shift+z")
    }

    if here is :undo | :redo { expect theirs.filter(made => not is_stored(made, tab)) == [] }
    theirs.retain(made => is_stored(made, tab))
  }
}

test "Undo and Redo never take back a mark that another tab made" (turns: Turns) {
  set_time_limit(120s)
  expect_undo_to_spare_others(turns)
}

test "they don't when this tab has made the same mark, having missed the other's" {
  expect_undo_to_spare_others([(:missed(0, false), each(Here.click(0), Here.drag))])
}

test "they don't when the mark came after the step that's undone or redone" {
  expect_undo_to_spare_others(
    each<List<(Elsewhere, Here)>>(
      [(:nothing, :click(0)), (:missed(0, true), :undo)],
      [(:nothing, :suppose), (:missed(0, false), :undo)],
      [(:nothing, :click(0)), (:nothing, :undo), (:missed(0, true), :redo)],
    )
  )
}

test "a tab that's behind can still undo a mark of its own, once" {
  tab = open_tab("/?act={act.id()}")
  click_each(tab, ["Ned and Opal", "Ada and Basil"])
  expect mark_elsewhere(tab, 1, false, false) is not none
  tab.click("Undo")
  expect mark_of(tab, "Ada and Basil") == "not marked" and count_marked(tab) == 2
  expect tab.is_disabled("Undo") and tab.is_disabled("Redo")
}

test "Undo and Redo work when nothing can be saved" {
  tab = open_tab("/")
  tab.click("Ada and Basil")
  tab.set_storage_full(true)
  click_each(tab, ["Ned and Opal", "Gus and Mabel", "Undo", "Undo", "Undo", "Redo", "Redo"])
  expect count_marked(tab) == 2 and tab.is_enabled("Undo") and tab.is_enabled("Redo")
}
