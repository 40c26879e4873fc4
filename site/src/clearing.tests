import test_tabs { BrowserTab, css, open_tab, wait }
import ./helpers {
  Work, click_each, count_marked, letters_of, mark_of, open_screen, solve_first_lesson,
  stage_letter, store_work,
}

with test_tabs

const parlor = "/?act=parlor-1"

fn question(tab: BrowserTab) -> Text { tab.texts(css("dialog h2")).join(" ") }

// How many gaps have a handhold, and how many a cross.
fn marks(tab: BrowserTab) -> (Int, Int) {
  (tab.count(css(".gap[aria-description='holding hands']")), tab.count(css(".cross")))
}

test "Clear counts handholds and crosses together, and rubs out nothing unanswered" {
  tab = open_tab(parlor)
  click_each(tab, ["Ada and Basil", "Basil and Clara", "Clara and Digby", "Clara and Digby"])
  tab.click("Clear")
  expect question(tab) == "Rub out 3 marks?"
  tab.reload()
  expect question(tab) == "" and marks(tab) == (2, 1)
}

test "Ctrl+Z does nothing while the question is open, and Enter keeps the marks" {
  tab = open_tab(parlor)
  click_each(tab, ["Ada and Basil", "Basil and Clara", "Undo", "Clear"])
  expect question(tab) == "Rub out 1 mark?" and tab.is_focused("Keep my marks")
  tab.press("ctrl+z")
  expect marks(tab) == (1, 0)
  tab.press("enter")
  expect question(tab) == "" and mark_of(tab, "Ada and Basil") == "holding hands"
  tab.click("Redo")
  expect mark_of(tab, "Basil and Clara") == "holding hands"
}

test "keeping the marks leaves Undo, Redo and the hint as they were" {
  tab = open_tab(parlor)
  click_each(tab, ["Ada and Basil", "Basil and Clara", "Undo", "Hint"])
  before = tab.screen()
  tab.click("Clear")
  if each(true, false) { tab.click("Keep my marks") } else { tab.press("escape") }
  expect tab.screen() == before and tab.is_visible("Mark it for me") and tab.is_focused("Clear")
  tab.click("Redo")
  expect marks(tab) == (2, 0)
  click_each(tab, ["Undo", "Undo"])
  expect marks(tab) == (0, 0) and tab.is_disabled("Undo")
}

test "rubbing out a solved act keeps its extra, gives back no call, and is one step to undo" {
  tab = open_tab("/")
  click_each(tab, ["Mute", "Call your own trial", "Choose Ada", "Choose Basil"])
  solve_first_lesson(tab)
  tab.click("Clear")
  expect question(tab) == "Rub out 6 marks?"
  tab.click("Rub them out")
  expect tab.count(css(".gap[aria-description='not marked']")) == 12 and tab.is_disabled("Clear")
  expect tab.texts(css(".trial b"))[3..] == ["Extra 1"] and tab.is_visible("2 left")
  if each(true, false) { tab.click("Undo") } else { tab.press("ctrl+z") }
  expect tab.is_visible("Bravo!")
}

test "the question fits a phone" {
  width = each(320, 390)
  tab = open_tab(parlor)
  tab.resize(width, 800)
  click_each(tab, ["Ada and Basil", "Clear"])
  box = tab.bounding_box(css("dialog"))
  expect box.x >= 0.0 and box.x + box.width <= F64(width)
  expect not tab.overflows_horizontally(css("dialog"))
}

test "a double click on Clear only asks" {
  tab = open_tab("/?act=hall-1")
  tab.resize(each(390, 1280), 800)
  tab.click("Ada and Basil")
  tab.double_click("Clear")
  expect marks(tab) == (1, 0) and question(tab) == "Rub out 1 mark?"
}

test "it only asks even in a window where an answer opens right under the pointer" {
  set_time_limit(120s)
  is_touch = each(false, true)
  tab = open_screen("/?act=hall-1", 390, 800, is_touch)
  click_each(tab, ["Ada and Basil", "Clear"])

  // The question is centered, so it moves down half as far as the window grows.
  offset = tab.bounding_box(css(".tools")).y - tab.bounding_box("Rub them out").y
  tab.click("Keep my marks")
  tab.resize(390, 800 + 2 * offset.to_int_clamped(0, 800))
  clear = tab.bounding_box("Clear")
  if is_touch {
    tab.tap("Clear")
    wait(100ms)
    answer = tab.bounding_box("Rub them out")
    tab.finger_down("Rub them out", clear.x + clear.width / 2.0 - answer.x, answer.height / 2.0)
    tab.finger_up()
  } else {
    tab.double_click("Clear")
  }

  wait(1s)
  expect marks(tab) == (1, 0) and tab.bounding_box("Rub them out").overlaps(clear)
  tab.click("Rub them out")
  expect marks(tab) == (0, 0)
}

test "no key changes a mark behind the question, wherever the keyboard has got to" {
  tab = open_tab(parlor)
  tab.resize(1280, 800)
  click_each(tab, ["Ada and Basil", "Basil and Clara", "Undo", "Clear"])

  // A click on the question's words or outside it takes the focus off its buttons, and so may Tab.
  match each(0..5) {
    0 => tab.click(css("dialog h2"))
    1 => {
      tab.point_at(css("dialog"), -200.0, -100.0)
      tab.pointer_down()
      tab.pointer_up()
    }
    2 => tab.press("tab")
    3 => for _ in 0..2 { tab.press("tab") }
    else => tab.press("shift+tab")
  }

  for key in ["ctrl+z", "ctrl+shift+z", "x", "h", "s"] {
    tab.press(key)
    expect tab.count(css(".letter")) == 0
    expect marks(tab) == (1, 0)
      and question(tab) == "Rub out 1 mark?"
      and tab.count(css(".hint")) == 0
  }
}

test "a drag that was under way marks nothing behind the question" {
  tab = open_tab(parlor)
  tab.click("Ada and Basil")
  hattie = tab.bounding_box(css(".guest[data-name=Hattie]"))
  is_touch = each(false, true)
  if is_touch {
    tab.finger_down(css(".scene"), 70.0, 208.0)
  } else {
    tab.point_at(css(".scene"), 70.0, 208.0)
    tab.pointer_down()
  }

  tab.press_in("Clear", "enter")
  box = tab.bounding_box(css("dialog"))
  (x, y) = (hattie.x + hattie.width / 2.0 - box.x, hattie.y + hattie.height / 2.0 - box.y)
  if is_touch {
    tab.finger_move(css("dialog"), x, y)
    tab.finger_up()
  } else {
    tab.point_at(css("dialog"), x, y)
    tab.pointer_up()
  }

  expect marks(tab) == (1, 0) and question(tab) == "Rub out 1 mark?"
}

test "a double click on an answer doesn't mark the gap behind it" {
  tab = open_tab("/?act=hall-1")
  tab.resize(390, 800)
  click_each(tab, ["Ada and Basil", "Clear"])
  (answer, left) = each(("Keep my marks", 1), ("Rub them out", 0))
  tab.point_at(answer, 10.0, 25.0)
  tab.double_click(answer)
  expect marks(tab) == (left, 0)
}

test "the question follows another tab's marks, and goes when there are none" {
  (tab, other) = (open_tab(parlor), open_tab(parlor))
  click_each(tab, ["Ada and Basil", "Clear"])
  tab.focus("Rub them out")
  wait(100ms)
  other.click("Ned and Opal")
  wait(100ms)
  expect question(tab) == "Rub out 2 marks?" and tab.is_focused("Keep my marks")
  if each(true, false) {
    tab.click("Rub them out")
  } else {
    click_each(other, ["Clear", "Rub them out"])
  }

  wait(100ms)
  expect marks(tab) == (0, 0) and marks(other) == (0, 0) and question(tab) == ""
  other.click("Ned and Opal")
  wait(100ms)
  expect marks(tab) == (1, 0) and question(tab) == ""
}

test "a tab that's behind rubs out only the marks that it counted" {
  tab = open_tab(parlor)
  click_each(tab, ["Ada and Basil", "Clear"])
  store_work(tab, "parlor-1", Work { held: ["Ada and Basil", "Mabel and Ned"] }, is_heard: false)
  expect question(tab) == "Rub out 1 mark?"
  tab.click("Rub them out")
  expect marks(tab) == (1, 0) and mark_of(tab, "Mabel and Ned") == "holding hands"
}

test "the question doesn't follow the player to another act" {
  tab = open_tab(parlor)
  click_each(tab, ["Ned and Opal", "Programme", "Parlor No. 2", "Ada and Basil", "Clear"])
  tab.back()
  expect question(tab) == "" and marks(tab) == (1, 0)
  tab.forward()
  expect question(tab) == "" and marks(tab) == (1, 0)
}

test "Clear counts and discards the suppositions too, and Undo brings them back in every tab" {
  tab = open_tab(parlor)
  click_each(tab, ["Ada and Basil", "Suppose", "Basil and Clara", "Clara and Digby"])
  click_each(tab, ["Clara and Digby", "Suppose", "Basil and Clara"])
  other = open_tab(parlor)
  expect letters_of(other) == "[A] B"
  tab.click("Clear")
  expect question(tab) == "Rub out 4 marks?"
  tab.click("Rub them out")
  wait(100ms)
  expect count_marked(tab) == 0 and letters_of(tab) == ""
  expect count_marked(other) == 0 and letters_of(other) == ""
  tab.click("Undo")
  wait(100ms)
  expect letters_of(tab) == "A [B]" and count_marked(tab) == 2
  expect letters_of(other) == "[A] B" and count_marked(other) == 3
  stage_letter(other, "B")
  expect mark_of(other, "Basil and Clara") == "holding hands, in pencil" and marks(other) == (1, 0)
}

test "Clear discards suppositions that are all empty" {
  tab = open_tab(parlor)
  click_each(tab, ["Suppose", "Suppose", "Clear"])
  expect question(tab) == "Rub out 0 marks?" and tab.has_text(css("dialog"), "and supposition")
  tab.click("Rub them out")
  expect letters_of(tab) == "" and tab.is_disabled("Clear")
}
