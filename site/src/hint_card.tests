import test_tabs { BrowserTab, css, open_tab }
import ./helpers { caption, choose_trial, click_each, mark_of }

with test_tabs

fn advice(tab: BrowserTab) -> List<Text> { tab.texts(css(".hint .sr-only")) }

test "a hint stages its trial, and circles what follows from it" {
  tab = open_tab("/")
  choose_trial(tab, 3)
  tab.click("Hint")
  expect caption(tab).starts_with("Ada gets the tingle.")
  expect tab.has_text(css(".reasoning"), "only one route in Trial 1")
  expect advice(tab) == [
    "Ada and Basil were holding hands. Basil and Clara were holding hands. Ada and Gus weren't holding hands. Clara and Ivor weren't holding hands.",
  ]
  expect tab.count(css(".marker")) == 4
  expect tab.count(css(".marker[transform='translate(130 76)'] .held")) == 1
  expect tab.count(css(".marker[transform='translate(70 142)'] .apart")) == 1
  tab.click("Mark it for me")
  expect mark_of(tab, "Basil and Clara") == "holding hands"
  expect mark_of(tab, "Clara and Ivor") == "not holding hands" and advice(tab) == []
  tab.click("Undo")
  expect not tab.is_disabled("Redo") and tab.is_disabled("Clear")
}

// Ulric's trial has the whole bottom row jump and one guest above it, who must be at either end.
test "a hint draws each competing route, and circles only what they share" {
  tab = open_tab("/?act=parlor-4")
  click_each(tab, ["Hint", "Mark it for me", "Hint"])
  expect tab.has_text(css(".reasoning"), "2 possible routes in Trial 2")
  shared = "M8 8L24 8M24 8L40 8M40 8L56 8M8 56L24 56M24 56L40 56M40 56L56 56M8 8L8 24"
  expect tab.attribute(css(".hint figure:nth-child(1) .lines"), "d") == "{shared}M8 40L8 56"
  expect tab.attribute(css(".hint figure:nth-child(2) .lines"), "d") == "{shared}M56 40L56 56"
  expect tab.count(css(".marker")) == 3 and tab.count(css(".marker .held")) == 3
}

test "a hint stays while it's marked by hand, and goes when something else is" {
  tab = open_tab("/")
  click_each(tab, ["Hint", "Ada and Basil", "Ada and Gus"])
  expect tab.count(css(".marker")) == 3
  tab.click("Ada and Gus")
  expect tab.count(css(".marker")) == 2
  tab.click("Ned and Opal")
  expect tab.count(css(".marker")) == 0 and advice(tab) == []
}

test "a hint points out a wrong handhold or a wrong cross before anything else" {
  tab = open_tab("/")
  (pair, clicks) = each(("Ned and Opal", 1), ("Mabel and Ned", 2))
  for _ in 0..clicks { tab.click(pair) }
  tab.press("h")
  expect tab.is_visible("Look again at the circled gap, between {pair}.")
  tab.click("Rub it out")
  expect mark_of(tab, pair) == "not marked" and not tab.is_visible("A mark is wrong")
}

test "a hint can be dismissed, and there are none once the act is solved" {
  tab = open_tab("/")
  click_each(tab, ["Mute", "Hint", "Dismiss"])
  expect tab.count(css(".marker")) == 0
  for _ in 0..3 { click_each(tab, ["Hint", "Mark it for me"]) }
  expect tab.is_visible("Bravo!") and tab.is_disabled("Hint")
}

// The wrong handhold fills Ned's hands, which mustn't hide the cross between him and Hattie.
test "taking a hint finishes it, even after a wrong mark on one of its circles" {
  tab = open_tab("/")
  click_each(tab, ["Hint", "Mark it for me", "Hint", "Ned and Opal"])
  expect tab.count(css(".marker[transform='translate(190 274)'] .apart")) == 1
  tab.click("Mark it for me")
  expect mark_of(tab, "Ned and Opal") == "not holding hands"
  expect mark_of(tab, "Hattie and Ned") == "not holding hands" and advice(tab) == []
}

test "a hint comes into view when the notebook has been scrolled down" {
  tab = open_tab("/?act=hall-6")
  tab.resize(1280, 680)
  choose_trial(tab, 13)
  tab.click("Hint")
  expect tab.bounding_box(css(".hint")).y >= 0.0
}
