// Trials that are just for fun. notebook.tests and replay.tests have the rest of the stage's work.
import test_tabs { css, open_tab, wait }
import ./helpers { click_each, dials, jumpers, solve_first_lesson }

with test_tabs

test "once the act is solved, any guest can be given a tingle" {
  tab = open_tab("/")
  tab.click("Mute")
  solve_first_lesson(tab)
  tab.click("Choose Ivor")
  wait(700ms)
  expect jumpers(tab) == ["Ivor"]
  wait(1s)
  expect jumpers(tab) == ["Hattie", "Ivor", "Opal"] and tab.count(css(".trial")) == 3
}

test "a trial that's just for fun leaves the stage once the act is no longer solved" {
  tab = open_tab("/")
  tab.click("Mute")
  solve_first_lesson(tab)
  tab.click("Choose Ivor")
  expect tab.texts(css(".eyebrow")) == ["Just for fun"] and dials(tab).0 == "0 2 1"
  match each(0..3) {
    0 => click_each(tab, ["Clear", "Rub them out"])
    1 => tab.click("Undo")
    else => click_each(open_tab("/"), ["Clear", "Rub them out"])
  }

  for _ in 0..2 {
    expect tab.texts(css(".eyebrow")) == ["Trial 1"] and dials(tab).0 == "3 0 0"
    expect tab.texts(css(".trial[aria-pressed=true] b")) == ["Trial 1"]
    wait(5s)
  }
}

test "a trial that was just for fun doesn't come back when the act is solved again" {
  tab = open_tab("/")
  tab.click("Mute")
  solve_first_lesson(tab)
  click_each(tab, ["Choose Ivor", "Clear", "Rub them out"])
  solve_first_lesson(tab)
  expect tab.is_visible("Bravo!") and tab.texts(css(".eyebrow")) == ["Trial 1"]
}

test "Next goes from a trial that's just for fun to the first one" {
  tab = open_tab("/")
  tab.click("Mute")
  solve_first_lesson(tab)
  tab.click("Choose Ivor")
  tab.press("n")
  expect tab.texts(css(".eyebrow")) == ["Trial 1"]
}
