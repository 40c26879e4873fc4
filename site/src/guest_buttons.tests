import test_tabs { BrowserTab, css, open_blank_tab, open_tab, wait }
import ./helpers {
  Work, caption, choose_trial, click_each, dials, double_press, jumpers, letters_of, mark_of,
  open_screen, solve_first_lesson, store_work,
}

with test_tabs

const call = "Call your own trial"

// In lesson 2, Clara-Basil-Hattie-Gus-Ada is one chain and Mabel-Ned-Opal-Ivor is another.
const lesson = "/?act=lessons-2"
const parlor = "/?act=parlor-1"

test "the player's own trial is run on the secret, and stays in the notebook" {
  tab = open_tab(lesson)
  click_each(tab, [call, "Choose Ada"])
  expect caption(tab) == "And who steps out? Choose another guest, or Nobody."
    and dials(tab) == ("", "")
  tab.click("Choose Basil")
  expect caption(tab).starts_with("Ada gets the tingle while Basil steps out. 3 guests jumped.")
  expect dials(tab).0 == "1 2 0" and tab.is_visible("2 left")
  tab.reload()
  tab.press("p")
  expect dials(tab).0 == "1 2 0" and tab.texts(css("[aria-pressed=true] b")) == ["Extra 1"]
}

test "nobody steps out if the player says so" {
  tab = open_tab(lesson)
  click_each(tab, [call, "Choose Ivor", "Nobody"])
  expect caption(tab).starts_with("Ivor gets the tingle. 4 guests jumped.")
}

test "a double click or tap on the guest who gets the tingle doesn't spend a call" {
  is_touch = each(false, true)
  tab = open_screen(parlor, 1280, 800, is_touch)
  tab.click(call)
  double_press(tab, "Choose Ada", is_touch)
  expect caption(tab).starts_with("And who steps out?") and tab.count(css(".trial")) == 6
  expect tab.texts(css(".badge-of-trial")) == ["Ada"] and tab.is_visible("3 left")
  tab.click("Choose Basil")
  expect tab.texts(css(".eyebrow")) == ["Extra 1"] and tab.is_visible("2 left")
  expect caption(tab).starts_with("Ada gets the tingle while Basil steps out.")
  expect dials(tab).0 == "1 0 0 0"
}

test "nor does choosing them again by the keyboard, which leaves it to the Nobody button" {
  tab = open_tab(parlor)
  tab.click(call)
  key = each("enter", "space")
  for _ in 0..3 { tab.press(key) }
  expect tab.is_focused("Choose Ada") and tab.texts(css(".badge-of-trial")) == ["Ada"]
  tab.press("escape")
  tab.reload()
  expect tab.count(css(".trial")) == 6 and tab.is_visible("3 left")
  click_each(tab, [call, "Choose Ada", "Nobody"])
  expect tab.texts(css(".eyebrow")) == ["Extra 1"] and tab.is_visible("2 left")
  expect dials(tab).0 == "3 0 0 0"
}

// If the stage moved, the second half of a double click could land on another guest.
test "the second question fits above the stage, which stays put" {
  tab = open_tab(lesson)
  tab.resize(each(320, 390, 860, 1200), 900)
  tab.click(call)
  before = tab.bounding_box(css(".stage"))
  tab.click("Choose Ada")
  expect tab.bounding_box(css(".stage")) == before
  expect not tab.bounding_box(css(".caption")).overlaps(before)
}

test "a call that's abandoned, or that repeats a trial, costs nothing" {
  tab = open_tab(lesson)
  click_each(tab, [call, "Choose Mabel"])
  match each(0..5) {
    0 => tab.click("Cancel")
    1 => tab.press("escape")
    2 => choose_trial(tab, 2)
    3 => tab.click("Hint")
    else => tab.click("Nobody")
  }

  expect tab.is_visible("3 left") and tab.is_visible("Ada and Basil")
}

test "supposing, replaying, turning the page and undoing each end a call, and cost nothing" {
  tab = open_tab("/")
  click_each(tab, ["Ada and Basil", call, "Choose Ned"])
  way = each("s", "r", "n", "Undo")
  if way == "Undo" { tab.click(way) } else { tab.press(way) }
  expect tab.is_visible("3 left") and not tab.is_visible("Nobody")
  expect letters_of(tab) == if way == "s" { "[A]" } else { "" }
  expect tab.count(css(".machine.turning")) == if way == "r" { 1 } else { 0 }
  expect tab.texts(css(".eyebrow")) == [if way == "n" { "Trial 2" } else { "Trial 1" }]
  expect mark_of(tab, "Ada and Basil") == if way == "Undo" { "not marked" } else { "holding hands" }
}

test "there are three calls to an act, and Clear doesn't bring them back" {
  tab = open_tab(lesson)
  tab.set_storage_full(each(false, true))
  for name in ["Ada", "Basil", "Gus"] { click_each(tab, [call, "Choose {name}", "Nobody"]) }
  click_each(tab, ["Ada and Basil", "Clear", "Rub them out"])
  expect tab.count(css(".trial")) == 7 and not tab.is_visible(call)
}

// Who gets the tingle in each of the cards after the puzzle's own.
fn extras(tab: BrowserTab) -> List<Text> {
  (titles, cards) = (tab.texts(css(".trial b")), tab.texts(css(".trial .sr-only")))
  first = titles.find("Extra 1") else return []
  cards[first..].map(card => Text(card.cut(' ').0))
}

test "saved trials go through the same rules as a call" {
  tab = open_blank_tab()

  // June isn't in the parlor.
  store_work(tab, "parlor-1", Work { called: ["Ada", "Basil", "Basil", "June", "Clara", "Gus"] })
  tab.visit(parlor)
  expect tab.texts(css(".trial b"))[6..] == ["Extra 1", "Extra 2", "Extra 3"]
  expect extras(tab) == ["Ada", "Basil", "Clara"] and not tab.is_visible(call)
  tab.press("p")
  expect caption(tab).starts_with("Clara gets the tingle. 3 guests jumped.")
  expect dials(tab).0 == "3 0 0 0"
}

test "two tabs that call at the same time share the three calls" {
  (first, second) = (open_tab(lesson), open_tab(lesson))
  for name in ["Ada", "Basil"] { click_each(first, [call, "Choose {name}", "Nobody"]) }
  click_each(first, [call, "Choose Gus"])
  click_each(second, [call, "Choose Ivor"])
  first.click("Nobody")
  second.click("Nobody")
  expect extras(first) == ["Ada", "Basil", "Gus"] and extras(second) == extras(first)
  expect caption(second).starts_with("Mabel gets the tingle.")
}

test "a tab that hasn't heard of the last calls can't make more, or give them back" {
  tab = open_tab(lesson)
  store_work(tab, "lessons-2", Work { called: ["Ada", "Basil", "Gus"] }, is_heard: false)
  expect tab.is_visible("3 left")
  if each(true, false) {
    click_each(tab, [call, "Choose Ivor", "Nobody"])
  } else {
    tab.click("Ada and Basil")
  }

  expect caption(tab).starts_with("Mabel gets the tingle.")
  tab.reload()
  expect extras(tab) == ["Ada", "Basil", "Gus"]
}

test "once the act is solved, any guest can be given a tingle" {
  tab = open_tab("/")
  tab.click("Mute")
  solve_first_lesson(tab)
  tab.click("Choose Ivor")
  wait(700ms)
  expect jumpers(tab) == ["Ivor"]
  wait(1s)
  expect jumpers(tab) == ["Hattie", "Ivor", "Opal"] and tab.count(css(".trial")) == 3
}

test "a trial that's just for fun leaves the stage once the act is no longer solved" {
  tab = open_tab("/")
  tab.click("Mute")
  solve_first_lesson(tab)
  tab.click("Choose Ivor")
  expect tab.texts(css(".eyebrow")) == ["Just for fun"] and dials(tab).0 == "0 2 1"
  match each(0..3) {
    0 => click_each(tab, ["Clear", "Rub them out"])
    1 => tab.click("Undo")
    else => click_each(open_tab("/"), ["Clear", "Rub them out"])
  }

  for _ in 0..2 {
    expect tab.texts(css(".eyebrow")) == ["Trial 1"] and dials(tab).0 == "3 0 0"
    expect tab.texts(css(".trial[aria-pressed=true] b")) == ["Trial 1"]
    wait(5s)
  }
}

test "a trial that was just for fun doesn't come back when the act is solved again" {
  tab = open_tab("/")
  tab.click("Mute")
  solve_first_lesson(tab)
  click_each(tab, ["Choose Ivor", "Clear", "Rub them out"])
  solve_first_lesson(tab)
  expect tab.is_visible("Bravo!") and tab.texts(css(".eyebrow")) == ["Trial 1"]
}
