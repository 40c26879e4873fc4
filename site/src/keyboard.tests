// Playing by the keyboard alone.
import test_tabs { css, open_tab, wait }
import ./cast
import ./grid
import ./helpers { caption, jumpers, mark_of, pair_at }
import ./layout

with test_tabs

test "the arrows move between gaps, and stop at the crowd's edge" {
  tab = open_tab("/")
  tab.focus("Ada and Basil")
  for (key, pair) in [
    ("right", "Basil and Clara"),
    ("right", "Basil and Clara"),
    ("down", "Basil and Hattie"),
    ("right", "Clara and Ivor"),
    ("down", "Hattie and Ivor"),
    ("left", "Gus and Hattie"),
    ("up", "Ada and Gus"),
  ] {
    tab.press(key)
    expect tab.is_focused(pair)
  }

  expect tab.count(css(".gap[tabindex='0']")) == 1
    and tab.attribute("Ada and Gus", "tabindex") == "0"
}

test "Space marks a gap, X crosses it out, and the usual keys undo and redo" {
  tab = open_tab("/")
  tab.focus("Ada and Basil")
  for (key, mark) in [
    ("space", "holding hands"),
    ("x", "not holding hands"),
    ("x", "not marked"),
    ("ctrl+z", "not holding hands"),
    ("ctrl+shift+z", "not marked"),
  ] {
    tab.press(key)
    expect mark_of(tab, "Ada and Basil") == mark
  }
}

test "X with Ctrl, Alt or Command is left to the browser" {
  tab = open_tab("/")
  tab.click("Ada and Basil")
  tab.press_in("Ada and Basil", each("ctrl+x", "alt+x", "meta+x"))
  expect mark_of(tab, "Ada and Basil") == "holding hands"
}

test "keys turn the notebook's pages and replay a trial, even when nothing has the focus" {
  tab = open_tab("/")
  tab.press("p")
  expect caption(tab).starts_with("Opal gets the tingle.")
  tab.press("n")
  tab.press("n")
  expect jumpers(tab) == ["Gus"]
  tab.press("r")
  wait(100ms)
  expect jumpers(tab) == []
}

test "the keyboard can find out who a guest is, as the mouse can by pointing" {
  tab = open_tab("/")
  tab.press_in("Gus and Hattie", "right")
  expect tab.texts(css(".scene .name")).sorted() == ["Ada", "Hattie", "Ivor"]
  tab.press("tab")
  expect tab.texts(css(".scene .name")) == ["Ada"]
}

test "the arrows reach every gap, and each shows its two names where those guests stand" {
  tab = open_tab("/?act=lessons-3")
  tab.focus("Ada and Basil")
  crowd = grid.Crowd { rows: 2, columns: 4 }
  var visited = Set<grid.Gap>()
  for key in "right right down right left left left down right right up up left left".words() {
    tab.press(key)
    gap = crowd.gaps().first_where(it => tab.is_focused(pair_at(it))) else panic("lost the focus")
    visited.add(gap)
    expect tab.texts(css(".in-focus .name")).size == 2
    for guest in [grid.first_guest(gap), grid.second_guest(gap)] {
      place = layout.place_of(guest)
      expect tab.texts(css(".in-focus [transform='translate({place.x} {place.y})'] .name"))
        == [cast.name_of(guest)]
    }
  }

  expect visited.size == crowd.gaps().size
}
