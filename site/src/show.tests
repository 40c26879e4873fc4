// The question that Clear asks.
import test_tabs { BrowserTab, css, open_tab }
import ./helpers { click_each, mark_of, solve_first_lesson }

with test_tabs

const parlor = "/?act=parlor-1"

fn question(tab: BrowserTab) -> Text { tab.texts(css("dialog h2")).join(" ") }

// How many gaps have a handhold, and how many a cross.
fn marks(tab: BrowserTab) -> (Int, Int) {
  (tab.count(css(".gap[aria-description='holding hands']")), tab.count(css(".cross")))
}

test "Clear counts handholds and crosses together, and rubs out nothing unanswered" {
  tab = open_tab(parlor)
  click_each(tab, ["Ada and Basil", "Basil and Clara", "Clara and Digby", "Clara and Digby"])
  tab.click("Clear")
  expect question(tab) == "Rub out 3 marks?"
  tab.reload()
  expect question(tab) == "" and marks(tab) == (2, 1)
}

test "Ctrl+Z does nothing while the question is open, and Enter keeps the marks" {
  tab = open_tab(parlor)
  click_each(tab, ["Ada and Basil", "Basil and Clara", "Undo", "Clear"])
  expect question(tab) == "Rub out 1 mark?" and tab.is_focused("Keep my marks")
  tab.press("ctrl+z")
  expect marks(tab) == (1, 0)
  tab.press("enter")
  expect question(tab) == "" and mark_of(tab, "Ada and Basil") == "holding hands"
  tab.click("Redo")
  expect mark_of(tab, "Basil and Clara") == "holding hands"
}

test "keeping the marks leaves Undo, Redo and the hint as they were" {
  tab = open_tab(parlor)
  click_each(tab, ["Ada and Basil", "Basil and Clara", "Undo", "Hint"])
  before = tab.screen()
  tab.click("Clear")
  if each(true, false) { tab.click("Keep my marks") } else { tab.press("escape") }
  expect tab.screen() == before and tab.is_visible("Mark it for me") and tab.is_focused("Clear")
  tab.click("Redo")
  expect marks(tab) == (2, 0)
  click_each(tab, ["Undo", "Undo"])
  expect marks(tab) == (0, 0) and tab.is_disabled("Undo")
}

test "rubbing out a solved act keeps its extra, gives back no call, and is one step to undo" {
  tab = open_tab("/")
  click_each(tab, ["Mute", "Call your own trial", "Choose Ada", "Choose Basil"])
  solve_first_lesson(tab)
  tab.click("Clear")
  expect question(tab) == "Rub out 6 marks?"
  tab.click("Rub them out")
  expect tab.count(css(".gap[aria-description='not marked']")) == 12 and tab.is_disabled("Clear")
  expect tab.texts(css(".trial b"))[3..] == ["Extra 1"] and tab.is_visible("2 left")
  if each(true, false) { tab.click("Undo") } else { tab.press("ctrl+z") }
  expect tab.is_visible("Bravo!")
}

test "the question fits a phone" {
  width = each(320, 390)
  tab = open_tab(parlor)
  tab.resize(width, 800)
  click_each(tab, ["Ada and Basil", "Clear"])
  box = tab.bounding_box(css("dialog"))
  expect box.x >= 0.0 and box.x + box.width <= F64(width)
  expect not tab.overflows_horizontally(css("dialog"))
}
