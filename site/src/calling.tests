import test_tabs { BrowserTab, css, open_blank_tab, open_tab, wait }
import ./helpers {
  Work, caption, choose_trial, click_each, dials, double_press, letters_of, mark_of, open_screen,
  store_work,
}

with test_tabs

const call = "Call your own trial"

// In lesson 2, Clara-Basil-Hattie-Gus-Ada is one chain and Mabel-Ned-Opal-Ivor is another.
const lesson = "/?act=lessons-2"
const parlor = "/?act=parlor-1"

test "the player's own trial is run on the secret, and stays in the notebook" {
  tab = open_tab(lesson)
  click_each(tab, [call, "Choose Ada"])
  expect caption(tab) == "And who steps out? Choose another guest, or Nobody."
    and dials(tab) == ("", "")
  tab.click("Choose Basil")
  expect caption(tab).starts_with("Ada gets the tingle while Basil steps out. 3 guests jumped.")
  expect dials(tab).0 == "1 2 0" and tab.is_visible("2 left")
  tab.reload()
  tab.press("p")
  expect dials(tab).0 == "1 2 0" and tab.texts(css("[aria-pressed=true] b")) == ["Extra 1"]
}

test "nobody steps out if the player says so" {
  tab = open_tab(lesson)
  click_each(tab, [call, "Choose Ivor", "Nobody"])
  expect caption(tab).starts_with("Ivor gets the tingle. 4 guests jumped.")
}

test "a double click or tap on the guest who gets the tingle doesn't spend a call" {
  is_touch = each(false, true)
  tab = open_screen(parlor, 1280, 800, is_touch)
  tab.click(call)
  double_press(tab, "Choose Ada", is_touch)
  expect caption(tab).starts_with("And who steps out?") and tab.count(css(".trial")) == 6
  expect tab.texts(css(".badge-of-trial")) == ["Ada"] and tab.is_visible("3 left")
  tab.click("Choose Basil")
  expect tab.texts(css(".eyebrow")) == ["Extra 1"] and tab.is_visible("2 left")
  expect caption(tab).starts_with("Ada gets the tingle while Basil steps out.")
  expect dials(tab).0 == "1 0 0 0"
}

test "nor does choosing them again by the keyboard, which leaves it to the Nobody button" {
  tab = open_tab(parlor)
  tab.click(call)
  key = each("enter", "space")
  for _ in 0..3 { tab.press(key) }
  expect tab.is_focused("Choose Ada") and tab.texts(css(".badge-of-trial")) == ["Ada"]
  tab.press("escape")
  tab.reload()
  expect tab.count(css(".trial")) == 6 and tab.is_visible("3 left")
  click_each(tab, [call, "Choose Ada", "Nobody"])
  expect tab.texts(css(".eyebrow")) == ["Extra 1"] and tab.is_visible("2 left")
  expect dials(tab).0 == "3 0 0 0"
}

test "a call that's abandoned, or that repeats a trial, costs nothing" {
  tab = open_tab(lesson)
  click_each(tab, [call, "Choose Mabel"])
  match each(0..5) {
    0 => tab.click("Cancel")
    1 => tab.press("escape")
    2 => choose_trial(tab, 2)
    3 => tab.click("Hint")
    else => tab.click("Nobody")
  }

  expect tab.is_visible("3 left") and tab.is_visible("Ada and Basil")
}

test "supposing, replaying, turning the page and undoing each end a call, and cost nothing" {
  tab = open_tab("/")
  click_each(tab, ["Ada and Basil", call, "Choose Ned"])
  way = each("s", "r", "n", "Undo")
  if way == "Undo" { tab.click(way) } else { tab.press(way) }
  expect tab.is_visible("3 left") and not tab.is_visible("Nobody")
  expect letters_of(tab) == if way == "s" { "[A]" } else { "" }
  expect tab.count(css(".machine.turning")) == if way == "r" { 1 } else { 0 }
  expect tab.texts(css(".eyebrow")) == [if way == "n" { "Trial 2" } else { "Trial 1" }]
  expect mark_of(tab, "Ada and Basil") == if way == "Undo" { "not marked" } else { "holding hands" }
}

test "there are three calls to an act, and Clear doesn't bring them back" {
  tab = open_tab(lesson)
  tab.set_storage_full(each(false, true))
  for name in ["Ada", "Basil", "Gus"] { click_each(tab, [call, "Choose {name}", "Nobody"]) }
  click_each(tab, ["Ada and Basil", "Clear", "Rub them out"])
  expect tab.count(css(".trial")) == 7 and not tab.is_visible(call)
}

// Who gets the tingle in each of the cards after the puzzle's own.
fn extras(tab: BrowserTab) -> List<Text> {
  (titles, cards) = (tab.texts(css(".trial b")), tab.texts(css(".trial .sr-only")))
  first = titles.find("Extra 1") else return []
  cards[first..].map(card => Text(card.cut(' ').0))
}

test "saved trials go through the same rules as a call" {
  tab = open_blank_tab()

  // June isn't in the parlor.
  store_work(tab, "parlor-1", Work { called: ["Ada", "Basil", "Basil", "June", "Clara", "Gus"] })
  tab.visit(parlor)
  expect tab.texts(css(".trial b"))[6..] == ["Extra 1", "Extra 2", "Extra 3"]
  expect extras(tab) == ["Ada", "Basil", "Clara"] and not tab.is_visible(call)
  tab.press("p")
  expect caption(tab).starts_with("Clara gets the tingle. 3 guests jumped.")
  expect dials(tab).0 == "3 0 0 0"
}

test "two tabs that call at the same time share the three calls" {
  (first, second) = (open_tab(lesson), open_tab(lesson))
  for name in ["Ada", "Basil"] { click_each(first, [call, "Choose {name}", "Nobody"]) }
  click_each(first, [call, "Choose Gus"])
  click_each(second, [call, "Choose Ivor"])
  first.click("Nobody")
  second.click("Nobody")
  expect extras(first) == ["Ada", "Basil", "Gus"] and extras(second) == extras(first)
  expect caption(second).starts_with("Mabel gets the tingle.")
}

test "a tab that hasn't heard of the last calls can't make more, or give them back" {
  tab = open_tab(lesson)
  store_work(tab, "lessons-2", Work { called: ["Ada", "Basil", "Gus"] }, is_heard: false)
  expect tab.is_visible("3 left")
  if each(true, false) {
    click_each(tab, [call, "Choose Ivor", "Nobody"])
  } else {
    tab.click("Ada and Basil")
  }

  expect caption(tab).starts_with("Mabel gets the tingle.")
  tab.reload()
  expect extras(tab) == ["Ada", "Basil", "Gus"]
}

// The rest of this file calls trials with a clumsy hand, beside a plain model of the lecturer's two
// questions. Lesson 1's own three trials begin with other guests, so these only repeat each other.
const names: List<Text> = ["Basil", "Clara", "Ned"]

type Person = Int where 0 <= it < 3
type Way = click | enter | space
type Press = choose(Person, Way) | choose_twice(Person, Way) | nobody | cancel | escape | reload
type Presses = List<Press> where it.size <= 10

data Model { is_calling: Bool = false, source: Text? = none, extras: List<Text> = [] }

fn Model.leave(edit self) { self = Model { extras: @extras } }

fn Model.spend(edit self, card: Text) {
  if not @extras.has(card) { @extras.push(card) }
  @leave()
}

fn Model.choose(edit self, tab: BrowserTab, name: Text, way: Way) {
  if not @is_calling { return }
  if way == :click { tab.click("Choose {name}") } else { tab.press_in("Choose {name}", way.name) }
  match copy @source {
    none => @source = name
    some(source) => if name != source { @spend("{source} gets the tingle while {name} steps out") }
  }
}

fn Model.press(edit self, tab: BrowserTab, press: Press) {
  match press {
    :choose(person, way) => @choose(tab, names[person], way)
    :choose_twice(person, way) => for _ in 0..2 { @choose(tab, names[person], way) }
    :nobody => if copy @source is some(source) {
      tab.click("Nobody")
      @spend("{source} gets the tingle")
    }
    :cancel | :escape | :reload => {
      if press == :cancel { tab.click("Cancel") }
      if press == :escape { tab.press("escape") }
      if press == :reload { tab.reload() }
      @leave()
    }
  }
}

fn Model.compare(self, tab: BrowserTab) {
  expect tab.texts(css(".trial .sr-only"))[3..].map(card => Text(card.cut('.').0)) == @extras
  expect caption(tab).starts_with("Who gets the tingle?") == (@is_calling and @source is none)
  expect caption(tab).starts_with("And who steps out?") == (@source is not none)
  if @source is some(source) { expect tab.texts(css(".badge-of-trial")) == [source] }
}

fn play_out(presses: [Press]) {
  tab = open_tab("/")
  tab.click("Mute")
  var model = Model {}
  for press in presses {
    if model.extras.size == 3 { return }
    if not model.is_calling { tab.click(call) }
    model.is_calling = true
    model.press(tab, press)
    wait(1s)
    model.compare(tab)
  }
}

test "a call is spent just by choosing a guest, and then another or Nobody" (presses: Presses) {
  set_time_limit(120s)
  play_out(presses)
}
