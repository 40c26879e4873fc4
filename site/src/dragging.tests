import test_tabs { BrowserTab, css, open_tab, wait }
import ./helpers {
  Work, choose_trial, click_each, count_marked, jumpers, letters_of, mark_of, open_phone,
  store_work, tally,
}

with test_tabs

fn point_to(tab: BrowserTab, name: Str) {
  names = ["Ada", "Basil", "Clara", "Gus", "Hattie", "Ivor", "Mabel", "Ned", "Opal"]
  at = names.find(name) else panic("there's no such guest")
  tab.point_at(css(".scene"), F64(70 + at % 3 * 120), F64(76 + at / 3 * 132))
}

fn drag_through(tab: BrowserTab, names: [Str]) {
  point_to(tab, names[0])
  tab.pointer_down()
  for name in names[1..] { point_to(tab, name) }
  tab.pointer_up()
}

test "a drag joins hands along its way, as one step to undo" {
  tab = open_tab("/?act=lessons-2")
  drag_through(tab, ["Ada", "Clara", "Ivor"])
  expect tab.attribute(css(".ribbon"), "points") == "70,76 190,76 310,76 310,208"
  point_to(tab, "Opal")
  expect mark_of(tab, "Ivor and Opal") == "not marked"
  drag_through(tab, ["Mabel", "Ned"])
  tab.click("Undo")
  expect tally(tab)[0] == "1 open chain"
  tab.click("Undo")
  expect tally(tab)[0] == "0 open chains" and tab.is_disabled("Undo")
}

test "a drag that begins along a handhold parts hands, and leaves crosses alone" {
  tab = open_tab("/?act=lessons-2")
  click_each(tab, ["Ada and Basil", "Basil and Clara", "Basil and Clara", "Clara and Ivor"])
  drag_through(tab, ["Ada", "Basil", "Clara", "Ivor"])
  expect tally(tab)[0] == "0 open chains" and mark_of(tab, "Basil and Clara") == "not holding hands"
}

test "a drag that joins hands goes over a cross, and one Undo brings that back" {
  tab = open_tab("/?act=lessons-2")
  tab.right_click("Basil and Clara")
  drag_through(tab, ["Ada", "Basil", "Clara"])
  expect mark_of(tab, "Ada and Basil") == "holding hands"
  expect mark_of(tab, "Basil and Clara") == "holding hands"
  tab.click("Undo")
  expect mark_of(tab, "Basil and Clara") == "not holding hands" and count_marked(tab) == 1
}

test "a slanting move joins nobody, and the drag goes on from where it lands" {
  tab = open_tab("/?act=lessons-2")
  drag_through(tab, ["Ada", "Hattie", "Ivor"])
  expect mark_of(tab, "Hattie and Ivor") == "holding hands" and count_marked(tab) == 1
}

test "a drag can't give anyone a third hand" {
  tab = open_tab("/?act=lessons-2")
  drag_through(tab, ["Gus", "Ivor"])
  drag_through(tab, ["Basil", "Ned"])
  expect tab.attribute(css(".ribbon"), "points") == "70,208 190,208 310,208"
}

test "a drag that solves the act goes no further" {
  tab = open_tab("/")
  drag_through(tab, ["Ada", "Clara"])
  drag_through(tab, ["Gus", "Mabel", "Ned"])
  drag_through(tab, ["Hattie", "Ivor", "Opal", "Ned"])
  expect tab.is_visible("Bravo!")
}

test "a finger can drag on a phone" {
  tab = open_phone("/?act=lessons-2")
  tab.finger_down(css(".scene"), 70.0, 76.0)
  tab.finger_move(css(".scene"), 70.0, 208.0)
  tab.finger_up()
  expect mark_of(tab, "Ada and Gus") == "holding hands"
}

test "a second finger doesn't disturb a drag" {
  tab = open_tab("/?act=lessons-2")
  tab.finger_down(css(".scene"), 70.0, 76.0)
  tab.finger_down(css(".scene"), 310.0, 340.0, finger: 2)
  tab.finger_move(css(".scene"), 190.0, 340.0, finger: 2)
  tab.finger_up(finger: 2)
  tab.finger_move(css(".scene"), 190.0, 76.0)
  tab.finger_up()
  expect tab.attribute(css(".ribbon"), "points") == "70,76 190,76"
}

test "a drag in pencil carries on past the ink, as one step to undo" {
  tab = open_tab("/?act=parlor-1")
  click_each(tab, ["Mute", "Gus and Hattie", "Hattie and Ned", "Suppose"])
  for name in ["Mabel", "Gus", "Hattie", "Ned", "Mabel"] {
    tab.hover(css(".guest[data-name={name}] .body"))
    if name == "Mabel" and count_marked(tab) == 2 { tab.pointer_down() }
  }

  tab.pointer_up()
  for pair in ["Gus and Mabel", "Mabel and Ned"] {
    expect mark_of(tab, pair) == "holding hands, in pencil"
  }

  expect tally(tab) == ["0 open chains", "1 closed ring"] and tab.count(css(".toast")) == 0
  choose_trial(tab, 5)
  tab.click("Replay")
  wait(700ms)
  expect jumpers(tab) == ["Mabel"]
  wait(320ms)
  expect jumpers(tab) == ["Mabel", "Ned"]
  wait(320ms)
  expect jumpers(tab) == ["Hattie", "Mabel", "Ned"]
  tab.click("Undo")
  expect count_marked(tab) == 2 and letters_of(tab) == "[A]"
}

test "the first gap that isn't inked settles whether a drag joins or parts" {
  tab = open_tab("/?act=lessons-2")
  click_each(tab, ["Ada and Basil", "Clara and Ivor", "Clara and Ivor", "Suppose"])
  drag_through(tab, ["Ada", "Clara", "Opal"])
  expect tab.is_visible("That gap is inked, and ink can't change while you're supposing.")
  expect ["Ada and Basil", "Basil and Clara", "Clara and Ivor", "Ivor and Opal"].map(
    pair => mark_of(tab, pair)
  )
    == [
      "holding hands",
      "holding hands, in pencil",
      "not holding hands",
      "holding hands, in pencil",
    ]
  drag_through(tab, ["Ada", "Clara", "Opal"])
  expect count_marked(tab) == 2 and mark_of(tab, "Ada and Basil") == "holding hands"
}

test "a drag that began in pencil doesn't go on in ink when its supposition goes" {
  tab = open_tab("/?act=lessons-2")
  tab.click("Suppose")
  point_to(tab, "Ada")
  tab.pointer_down()
  point_to(tab, "Basil")
  expect count_marked(tab) == 1
  tab.press_in("Drop it", "enter")
  point_to(tab, "Clara")
  tab.pointer_up()
  expect count_marked(tab) == 0 and letters_of(tab) == ""
}

test "Undo after a quick drag in a tab that's behind leaves the other tab's marks" {
  (tab, other) = (open_tab("/"), open_tab("/"))
  store_work(tab, "lessons-1", Work { held: ["Hattie and Ivor", "Gus and Mabel"] }, is_heard: false)
  expect count_marked(tab) == 0
  drag_through(tab, ["Ada", "Clara"])
  wait(100ms)
  expect tab.is_disabled("Undo") and count_marked(tab) == 4 and count_marked(other) == 4
  drag_through(tab, ["Mabel", "Opal"])
  expect count_marked(tab) == 6
  tab.click("Undo")
  wait(100ms)
  for it in [tab, other] {
    expect count_marked(it) == 4
    for pair in ["Ada and Basil", "Basil and Clara", "Hattie and Ivor", "Gus and Mabel"] {
      expect mark_of(it, pair) == "holding hands"
    }
  }
}

test "the rest of a slow drag in a tab that was behind is a step of its own" {
  (tab, other) = (open_tab("/"), open_tab("/"))
  store_work(tab, "lessons-1", Work { held: ["Hattie and Ivor"] }, is_heard: false)
  point_to(tab, "Ada")
  tab.pointer_down()
  point_to(tab, "Basil")
  wait(500ms)
  point_to(tab, "Clara")
  tab.pointer_up()
  expect tab.count(css(".gap[aria-description='holding hands']")) == 3
  tab.click("Undo")
  wait(100ms)
  for it in [tab, other] {
    expect mark_of(it, "Ada and Basil") == "holding hands" and count_marked(it) == 2
    expect mark_of(it, "Hattie and Ivor") == "holding hands"
  }

  expect tab.is_disabled("Undo") and tab.is_enabled("Redo")
}
