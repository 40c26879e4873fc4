import test_tabs { css, open_tab }
import ./helpers { open_phone }

with test_tabs

test "the rules open with a question mark, and close with Escape" {
  tab = open_tab("/")
  tab.press("?")
  expect tab.is_visible("Marking")
  tab.press("escape")
  expect not tab.is_visible("Marking")
}

// That's a laptop's window, zoomed to 200%.
test "the keys are listed in a narrow window too" {
  tab = open_tab("/")
  tab.resize(640, 400)
  tab.press("?")
  expect tab.is_visible("Keys")
}

test "the help says the same, and fits, however wide the window is" {
  tab = open_tab("/")
  tab.press("?")
  wide = tab.texts(css(".help"))
  tab.resize(each(320, 480, 640, 860), 600)
  expect tab.texts(css(".help")) == wide and not tab.overflows_horizontally(css(".help"))
}

test "a phone's help leaves the keys out" {
  tab = open_phone("/")
  tab.click("How to play")
  expect tab.is_visible("Marking") and not tab.is_visible("Keys")
}

test "the help explains supposing, and lists its key" {
  tab = open_tab("/")
  tab.press("?")
  expect tab.is_visible("Supposing") and tab.has_text(css(".keys"), "Suppose")
  expect tab.has_text(css(".help"), "A hint goes by the ink alone")
  expect not tab.has_text(css(".help"), "no hints")
}
