import test_tabs { css, open_tab }
import ./helpers { click_each, solve_first_lesson }

with test_tabs

test "a ticket opens its act, and closes the programme" {
  tab = open_tab("/")
  click_each(tab, ["Programme", "Salon No. 7"])
  expect tab.texts(css("h2")) == ["Salon No. 7"] and tab.count(css(".guest")) == 25
  expect tab.address() == "/?act=salon-7"
}

test "the programme shows what's begun and what's solved, even once it's cleared" {
  tab = open_tab("/")
  tab.click("Mute")
  solve_first_lesson(tab)
  click_each(tab, ["Clear", "Rub them out"])
  click_each(tab, ["Programme", "Parlor No. 1", "Ada and Basil", "Programme"])
  expect tab.texts(css(".score"))
    == ["1 of 3 solved", "0 of 20 solved", "0 of 20 solved", "0 of 20 solved"]
  expect tab.is_visible("Lesson 1, solved") and tab.is_visible("Parlor No. 1, begun")
  expect tab.attribute("Parlor No. 1, begun", "aria-current") == "page"
}

test "a pencil mark begins an act, but an empty supposition doesn't" {
  tab = open_tab("/")
  click_each(tab, ["Suppose", "Programme", "Lesson 2", "Suppose", "Ada and Basil", "Programme"])
  expect tab.is_visible("Lesson 2, begun") and tab.count(css(".begun")) == 1
}
