import test_tabs { BrowserTab, css, open_tab, wait }
import ./helpers { choose_trial, click_each, dials, jumpers, mark_of }

with test_tabs

fn replaying_a_chain() -> BrowserTab {
  tab = open_tab("/?act=lessons-2")
  click_each(tab, ["Mabel and Ned", "Ned and Opal", "Ivor and Opal", "Replay"])
  tab
}

test "the guests jump one after another, and the dials count them" {
  tab = replaying_a_chain()
  expect jumpers(tab) == [] and dials(tab) == ("0 1 3", "0 0 0")
  wait(700ms)
  expect jumpers(tab) == ["Mabel"] and tab.count(css(".spark")) == 0
  wait(320ms)
  expect jumpers(tab) == ["Mabel", "Ned"] and dials(tab).1 == "0 0 2"
  expect tab.count(css(".startled")) == 2 and tab.count(css(".jumped .startled")) == 2
  expect tab.count(css(".halo.lit")) == 2 and tab.count(css(".halo.lit[cy='340']")) == 2
  expect tab.count(css(".spark")) == 1
    and tab.count(css("[transform='translate(130 354)'] .spark")) == 1
  wait(640ms)
  expect jumpers(tab) == ["Ivor", "Mabel", "Ned", "Opal"] and tab.count(css(".turning")) == 1
  wait(320ms)
  expect tab.count(css(".turning")) == 0 and dials(tab).1 == "0 1 3"
}

test "the same handholds are back after a trial in which someone steps out" {
  tab = replaying_a_chain()
  choose_trial(tab, 2)
  tab.click("Replay")
  wait(5s)
  expect jumpers(tab) == ["Mabel", "Ned"] and mark_of(tab, "Ned and Opal") == "holding hands"
  choose_trial(tab, 1)
  expect jumpers(tab) == ["Ivor", "Mabel", "Ned", "Opal"]
}

test "a replay stops when the trial or a mark changes" {
  tab = replaying_a_chain()
  wait(700ms)
  if each(true, false) { choose_trial(tab, 2) } else { tab.click("Ned and Opal") }
  for _ in 0..5 {
    expect jumpers(tab) == ["Mabel", "Ned"] and tab.count(css(".turning")) == 0
    wait(200ms)
  }
}

test "pressing Replay again starts from the beginning" {
  tab = replaying_a_chain()
  wait(1s)
  tab.click("Replay")
  wait(700ms)
  expect jumpers(tab) == ["Mabel"]
}

test "the page stays muted after a reload" {
  tab = open_tab("/")
  tab.click("Mute")
  tab.reload()
  expect tab.is_visible("Unmute")
}
