import test_tabs { css, open_blank_tab, open_tab }
import ./helpers {
  Work, click_each, count_marked, json_of, letters_of, mark_of, progress_json, tally,
}

with test_tabs

test "marks outlast a reload, each act has its own, and the page opens at the latest" {
  tab = open_tab("/?act=lessons-2")
  click_each(tab, ["Ada and Basil", "Ned and Opal", "Ned and Opal"])
  tab.visit("/?act=lessons-1")
  expect mark_of(tab, "Ada and Basil") == "not marked"
  tab.close()
  later = open_tab("/")
  expect later.texts(css("h2")) == ["Lesson 2"]
  expect mark_of(later, "Ada and Basil") == "holding hands"
  expect mark_of(later, "Ned and Opal") == "not holding hands"
}

// Players have work stored in just this form.
test "ink, calls and suppositions are stored exactly so" {
  tab = open_tab("/")
  tab.click("Ada and Basil")
  tab.right_click("Ada and Gus")
  click_each(tab, ["Call your own trial", "Choose Ned", "Choose Opal"])
  click_each(tab, ["Suppose", "Suppose", "Hattie and Ivor"])
  tab.right_click("Ned and Opal")
  expect tab.stored(:local, "progress")
    == `{"attempts":{"lessons-1":{"held":[0],"apart":[30],"own_trials":[{"source":13,"absent":14}],"was_solved":false,"suppositions":[{"held":[],"apart":[]},{"held":[6],"apart":[11]},null,null,null,null]}},"latest_act":"lessons-1"}`
}

test "the game can be played when what's saved is nonsense" {
  tab = open_blank_tab()
  tab.store(:local, "progress", `{"attempts":{"lessons-1":{"held":[999]}}}`)
  tab.visit("/")
  tab.click("Ada and Basil")
  expect tally(tab)[0] == "1 open chain"
}

test "the game can be played when nothing can be saved" {
  tab = open_tab("/")
  tab.set_storage_full(true)
  click_each(tab, ["Ada and Basil", "Ned and Opal"])
  expect tally(tab)[0] == "2 open chains"
}

test "Undo and Redo work when nothing can be saved" {
  tab = open_tab("/")
  tab.click("Ada and Basil")
  tab.set_storage_full(true)
  click_each(tab, ["Ned and Opal", "Gus and Mabel", "Undo", "Undo", "Undo", "Redo", "Redo"])
  expect count_marked(tab) == 2 and tab.is_enabled("Undo") and tab.is_enabled("Redo")
}

test "one act that can't be read doesn't take the others with it" {
  tab = open_blank_tab()
  damaged = progress_json([
    ("parlor-1", `{"own_trials":[{"source":99}]}`),
    ("lessons-2", json_of(Work { held: ["Mabel and Ned"], called: ["Ada"] })),
    ("lessons-3", `{"was_solved":true}`),
  ])

  tab.store(:local, "progress", damaged)
  tab.visit("/?act=lessons-2")
  tab.click("Ada and Basil")
  tab.reload()
  expect mark_of(tab, "Mabel and Ned") == "holding hands" and tab.is_visible("2 left")
  tab.click("Programme")
  expect tab.is_visible("Lesson 3, solved")

  // What couldn't be read is still there to be mended.
  expect tab.stored_keys(:local).any(key => tab.stored(:local, key) == damaged)
}

test "every act is read back, whatever has become of the rest" (
  attempts: List<Attempt>,
  place: u8,
  number: Int,
) {
  damage = each(
    "null",
    "{number}",
    `"text"`,
    "[]",
    `{"held":{}}`,
    `{"was_solved":7}`,
    `{"own_trials":[{}]}`,
    "\{\"apart\":[{number}]}",
    "\{\"own_trials\":[\{\"source\":1,\"absent\":{number}}]}",
  )

  var members = List<Text>()
  for i, attempt in attempts { members.push("\"act-{i}\":{json.encode(attempt)}") }
  members.insert(place % (members.size + 1), "\"damaged\":{damage}")
  (latest_json, latest_act) = each((`"act-0"`, "act-0"), ("7", ""))
  text = "\{\"attempts\":\{{members.join(",")}},\"latest_act\":{latest_json}}"
  progress = read_progress(text) else Progress {}
  for i, attempt in attempts { expect progress.attempts.get("act-{i}") == attempt }
  expect progress.latest_act == latest_act
}

test "a supposition that can't be read takes nothing else with it" {
  damage = each(
    "7",
    `"text"`,
    "[]",
    `{}`,
    `{"held":[1]}`,
    `{"held":[999],"apart":[]}`,
    `{"held":[],"apart":[-1]}`,
    `{"held":"x","apart":[]}`,
    `{"held":[1],"held":[2],"apart":[]}`,
  )

  good = `{"held":[1],"apart":[6]}`
  rest = `"held":[0],"own_trials":[{"source":1}],"was_solved":true`
  var kept = Attempt { held: [0], own_trials: [Trial { source: 1 }], was_solved: true }
  is_list = each(true, false)
  if is_list { kept.suppositions[1] = Supposition { held: [1], apart: [6] } }
  suppositions = if is_list { "[{damage},{good},null,null,null,null]" } else { Text(damage) }
  text = progress_json([("act", "\{\"suppositions\":{suppositions},{rest}}")])
  expect (read_progress(text) else Progress {}).attempts.get("act") == kept
}

test "work from before there were suppositions opens as ink" {
  tab = open_blank_tab()

  // The page wrote these four fields then.
  stored = `{"attempts":{"lessons-1":{"held":[0],"apart":[6],"own_trials":[],"was_solved":false}}}`
  tab.store(:local, "progress", stored)
  tab.visit("/")
  expect mark_of(tab, "Ada and Basil") == "holding hands" and letters_of(tab) == ""
  expect mark_of(tab, "Hattie and Ivor") == "not holding hands"
}
