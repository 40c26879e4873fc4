import test_tabs { css, open_tab, wait }
import ./helpers { choose_trial, click_each, mark_of, pair_at, tally }

with test_tabs

test "clicking a gap joins hands, then crosses it out, then clears it" {
  tab = open_tab("/")
  expect tab.count(css(".guest")) == 9 and tab.count(css(".open-gap")) == 12
  tab.click("Ada and Basil")
  expect mark_of(tab, "Ada and Basil") == "holding hands"
  expect tab.count(css("[data-name=Ada] [data-reach=sideways]")) == 1
  tab.click("Ada and Basil")
  expect mark_of(tab, "Ada and Basil") == "not holding hands"
  expect tab.count(css(".cross")) == 1 and tab.count(css("[data-reach=sideways]")) == 0
  tab.click("Ada and Basil")
  expect mark_of(tab, "Ada and Basil") == "not marked" and tab.count(css(".cross")) == 0
}

test "a third handhold is refused, and the page says whose hands are full" {
  tab = open_tab("/")
  click_each(tab, ["Gus and Hattie", "Hattie and Ivor"])
  expect tab.count(css(".open-gap")) == 8
  click_each(tab, ["Basil and Hattie"])
  expect mark_of(tab, "Basil and Hattie") == "not marked"
  expect tab.is_visible("Hattie has only two hands.")
}

test "a chain becomes a ring when its ends are joined" {
  tab = open_tab("/")
  expect tally(tab) == ["0 open chains", "0 closed rings"]
  click_each(tab, ["Ada and Basil", "Ada and Gus", "Gus and Hattie", "Ned and Opal"])
  expect tally(tab) == ["2 open chains", "0 closed rings"]
  tab.click("Basil and Hattie")
  expect tally(tab) == ["1 open chain", "1 closed ring"]
  expect tab.attribute(css(".ribbon.ring"), "points") == "70,76 70,208 190,208 190,76"
  expect tab.attribute(css(".ribbon.chain"), "points") == "190,340 310,340"
}

test "an address picks the act, and one that makes no sense gives the first" {
  expect open_tab("/?act=parlor-2").count(css(".guest")) == 16
  expect open_tab("/?act=parlor-99").is_visible("Lesson 1")
}

test "the largest act fits a small phone, with a hint showing" {
  tab = open_tab("/?act=hall-1")
  tab.resize(340, 700)
  tab.click("Hint")
  expect not tab.overflows_horizontally(css("html"))
}

test "the whole stage and its tools fit a laptop's window" {
  tab = open_tab("/?act=hall-1")
  tab.resize(1280, 680)
  (stage, tools) = (tab.bounding_box(css(".stage")), tab.bounding_box(css(".tools")))
  expect stage.y + stage.height <= tools.y and tools.y + tools.height <= 680.0
}

test "a right click crosses a gap out, and another clears it" {
  tab = open_tab("/")
  tab.right_click("Ada and Basil")
  expect mark_of(tab, "Ada and Basil") == "not holding hands"
  tab.right_click("Ada and Basil")
  expect mark_of(tab, "Ada and Basil") == "not marked"
}

test "nothing that's clicked or pressed at random breaks the page" {
  set_time_limit(120s)
  tab = open_tab(each("/", "/?act=lessons-3", "/?act=parlor-4"))
  tab.click("Mute")
  tab.run_random_steps(80)
}

type Placard = hint | hint_over_pencil | mistake | finale

test "each placard opens inside the window, wherever the notebook was scrolled to" {
  set_time_limit(120s)
  (width, height) = each((390, 664), (900, 620), (1280, 680))
  puzzle = Act { room: :hall, number: 6 }.puzzle()
  tab = open_tab("/?act=hall-6")
  tab.resize(width, height)
  choose_trial(tab, each(1, puzzle.clues.size))
  match each(Placard.all) {
    :hint => tab.click("Hint")
    :hint_over_pencil => for key in ["s", "h"] { tab.press(key) }
    :mistake => {
      tab.right_click(pair_at(puzzle.secret.gaps()[0]))
      tab.press("h")
    }
    :finale => {
      for gap in puzzle.secret.gaps() { tab.click(pair_at(gap)) }
      wait(1s)
    }
  }

  (heading, buttons) =
    (tab.bounding_box(css(".placard h3")), tab.bounding_box(css(".placard .row")))
  expect heading.y >= 0.0 and buttons.y + buttons.height <= F64(height)
}
