import test_tabs { css, open_blank_tab, open_tab, wait }
import ./helpers { click_each, count_marked, letters_of, mark_of, stage_letter, tally }

with test_tabs

test "marks outlast a reload, each act has its own, and the page opens at the latest" {
  tab = open_tab("/?act=lessons-2")
  click_each(tab, ["Ada and Basil", "Ned and Opal", "Ned and Opal"])
  tab.visit("/?act=lessons-1")
  expect mark_of(tab, "Ada and Basil") == "not marked"
  tab.close()
  later = open_tab("/")
  expect later.texts(css("h2")) == ["Lesson 2"]
  expect mark_of(later, "Ada and Basil") == "holding hands"
  expect mark_of(later, "Ned and Opal") == "not holding hands"
}

test "Undo and Redo step through the marks, and through Clear" {
  tab = open_tab("/")
  expect tab.is_disabled("Undo") and tab.is_disabled("Redo") and tab.is_disabled("Clear")
  click_each(tab, ["Ada and Basil", "Ned and Opal", "Clear", "Rub them out"])
  expect tally(tab)[0] == "0 open chains"
  tab.click("Undo")
  expect tally(tab)[0] == "2 open chains"
  tab.click("Undo")
  expect mark_of(tab, "Ned and Opal") == "not marked" and tally(tab)[0] == "1 open chain"
  tab.click("Redo")
  expect mark_of(tab, "Ned and Opal") == "holding hands"
  tab.click("Gus and Hattie")
  expect tab.is_disabled("Redo")
}

test "a refused handhold isn't a step to undo" {
  tab = open_tab("/")
  click_each(tab, ["Gus and Hattie", "Hattie and Ivor", "Basil and Hattie", "Undo"])
  expect mark_of(tab, "Hattie and Ivor") == "not marked"
}

test "two tabs share their marks, and neither can undo the other's" {
  (first, second) = (open_tab("/"), open_tab("/"))
  first.click("Ada and Basil")
  wait(100ms)
  second.click("Ned and Opal")
  wait(100ms)
  expect tally(first)[0] == "2 open chains" and tally(second)[0] == "2 open chains"
  expect first.is_disabled("Undo") and not second.is_disabled("Undo")
}

test "the game can be played when what's saved is nonsense" {
  tab = open_blank_tab()
  tab.store(:local, "progress", `{"attempts":{"lessons-1":{"held":[999]}}}`)
  tab.visit("/")
  tab.click("Ada and Basil")
  expect tally(tab)[0] == "1 open chain"
}

test "the game can be played when nothing can be saved" {
  tab = open_tab("/")
  tab.set_storage_full(true)
  click_each(tab, ["Ada and Basil", "Ned and Opal"])
  expect tally(tab)[0] == "2 open chains"
}

// A tab that's frozen, or in the back/forward cache, misses what the others save.
test "a tab that hasn't heard of another's marks doesn't rub them out" {
  tab = open_tab("/?act=lessons-2")

  // Mabel holds Ned's hand, and Ivor doesn't hold Clara's.
  missed = `{"attempts":{"lessons-2":{"held":[10],"apart":[32]}}}`
  tab.store(:local, "progress", missed, is_heard: false)
  tab.click("Ada and Basil")
  expect tab.is_disabled("Undo")
  tab.reload()
  expect mark_of(tab, "Ada and Basil") == "holding hands"
  expect mark_of(tab, "Mabel and Ned") == "holding hands"
  expect mark_of(tab, "Clara and Ivor") == "not holding hands"
}

test "a mark from a tab that's behind can win the act, but can't take a third hand" {
  tab = open_tab("/")
  tab.click("Mute")
  missed = `{"attempts":{"lessons-1":{"held":[0,1,6,10,36]}}}`
  tab.store(:local, "progress", missed, is_heard: false)
  (pair, wins) = each(("Ivor and Opal", true), ("Basil and Hattie", false))
  tab.click(pair)
  expect tally(tab)[0] == "3 open chains" and tab.is_visible("Bravo!") == wins
  if not wins { expect mark_of(tab, pair) == "not marked" }
  tab.click("Programme")
  expect tab.texts(css(".score"))[0] == if wins { "1 of 3 solved" } else { "0 of 3 solved" }
}

test "work on another act in another tab doesn't take away Undo or a hint" {
  (tab, other) = (open_tab("/?act=lessons-2"), open_tab("/?act=lessons-1"))
  click_each(tab, ["Mabel and Ned", "Clear", "Rub them out", "Hint"])
  wait(100ms)
  other.click("Ada and Basil")
  wait(100ms)
  expect tab.is_visible("Mark it for me") and tab.is_enabled("Undo")
  tab.click("Undo")
  expect mark_of(tab, "Mabel and Ned") == "holding hands"
}

test "one act that can't be read doesn't take the others with it" {
  tab = open_blank_tab()
  good = `"lessons-2":{"held":[10],"own_trials":[{"source":0}]},"lessons-3":{"was_solved":true}`
  damaged = `{"attempts":{"parlor-1":{"own_trials":[{"source":99}]},` + good + "}}"
  tab.store(:local, "progress", damaged)
  tab.visit("/?act=lessons-2")
  tab.click("Ada and Basil")
  tab.reload()
  expect mark_of(tab, "Mabel and Ned") == "holding hands" and tab.is_visible("2 left")
  tab.click("Programme")
  expect tab.is_visible("Lesson 3, solved")

  // What couldn't be read is still there to be mended.
  expect tab.stored_keys(:local).any(key => tab.stored(:local, key) == damaged)
}

test "every act is read back, whatever has become of the rest" (
  attempts: List<Attempt>,
  place: u8,
  number: Int,
) {
  damage = each(
    "null",
    "{number}",
    `"text"`,
    "[]",
    `{"held":{}}`,
    `{"was_solved":7}`,
    `{"own_trials":[{}]}`,
    "\{\"apart\":[{number}]}",
    "\{\"own_trials\":[\{\"source\":1,\"absent\":{number}}]}",
  )

  var members = List<Text>()
  for i, attempt in attempts { members.push("\"act-{i}\":{json.encode(attempt)}") }
  members.insert(place % (members.size + 1), "\"damaged\":{damage}")
  (latest_json, latest_act) = each((`"act-0"`, "act-0"), ("7", ""))
  text = "\{\"attempts\":\{{members.join(",")}},\"latest_act\":{latest_json}}"
  progress = read_progress(text) else Progress {}
  for i, attempt in attempts { expect progress.attempts.get("act-{i}") == attempt }
  expect progress.latest_act == latest_act
}

test "a supposition that can't be read takes nothing else with it" {
  damage = each(
    "7",
    `"text"`,
    "[]",
    `{}`,
    `{"held":[1]}`,
    `{"held":[999],"apart":[]}`,
    `{"held":[],"apart":[-1]}`,
    `{"held":"x","apart":[]}`,
    `{"held":[1],"held":[2],"apart":[]}`,
  )

  good = `{"held":[1],"apart":[6]}`
  rest = `"held":[0],"own_trials":[{"source":1}],"was_solved":true`
  var kept = Attempt { held: [0], own_trials: [Trial { source: 1 }], was_solved: true }
  is_list = each(true, false)
  if is_list { kept.suppositions[1] = Supposition { held: [1], apart: [6] } }
  suppositions = if is_list { "[{damage},{good},null,null,null,null]" } else { Text(damage) }
  text = "\{\"attempts\":\{\"act\":\{\"suppositions\":{suppositions},{rest}}}}"
  expect (read_progress(text) else Progress {}).attempts.get("act") == kept
}

test "work from before there were suppositions opens as ink" {
  tab = open_blank_tab()
  attempt = `{"held":[0],"apart":[6],"own_trials":[],"was_solved":false}`
  tab.store(:local, "progress", `{"attempts":{"lessons-1":` + attempt + "}}")
  tab.visit("/")
  expect mark_of(tab, "Ada and Basil") == "holding hands" and letters_of(tab) == ""
  expect mark_of(tab, "Hattie and Ivor") == "not holding hands"
}

test "a tab keeps the supposition that it has on the stage, whatever another one opens" {
  (tab, other) = (open_tab("/"), open_tab("/"))
  tab.click("Hint")
  for (labels, letters) in [
    ("Suppose,Suppose", "[A] B"),
    ("Supposition A,Drop it", "[B]"),
    ("Suppose", "A [B]"),
  ] {
    for label in labels.split(',') { other.click(label) }
    wait(100ms)
    expect letters_of(tab) == letters and tab.count(css(".hint")) == 0
  }

  tab.click("Ada and Basil")
  wait(100ms)
  expect letters_of(other) == "[A] B" and mark_of(other, "Ada and Basil") == "not marked"
  expect other.is_disabled("Undo") and tab.is_enabled("Undo")
}

// The other tab has joined Ada and Basil, and Hattie and Ivor, in A. In B, it has joined Basil and
// Hattie, and Mabel and Ned.
test "a hint from a tab that's behind keeps the newer suppositions, and all of them that fits" {
  tab = open_tab("/")
  click_each(tab, ["Suppose", "Hint"])
  newer = `[{"held":[0,6],"apart":[]},{"held":[10,31],"apart":[]},null,null,null,null]`
  missed = `{"attempts":{"lessons-1":{"suppositions":` + newer + "}}}"
  tab.store(:local, "progress", missed, is_heard: false)
  tab.click("Mark it for me")
  expect letters_of(tab) == "[A] B" and tab.is_disabled("Undo")
  tab.reload()
  for (letter, pair) in [("A", "Hattie and Ivor"), ("B", "Mabel and Ned")] {
    stage_letter(tab, letter)
    expect mark_of(tab, "Ada and Basil") == "holding hands"
    expect mark_of(tab, pair) == "holding hands, in pencil" and count_marked(tab) == 5
  }
}
