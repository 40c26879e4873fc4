// Calls trials with a clumsy hand, beside a plain model of the lecturer's two questions.
import test_tabs { BrowserTab, css, open_tab, wait }
import ./helpers { caption }

with test_tabs

// Lesson 1's own three trials begin with other guests, so these only repeat each other.
const names: List<Text> = ["Basil", "Clara", "Ned"]

type Person = Int where 0 <= it < 3
type Way = click | enter | space
type Press = choose(Person, Way) | choose_twice(Person, Way) | nobody | cancel | escape | reload
type Presses = List<Press> where it.size <= 10

data Model { is_calling: Bool = false, source: Text? = none, extras: List<Text> = [] }

fn Model.leave(edit self) { self = Model { extras: @extras } }

fn Model.spend(edit self, card: Text) {
  if not @extras.has(card) { @extras.push(card) }
  @leave()
}

fn Model.choose(edit self, tab: BrowserTab, name: Text, way: Way) {
  if not @is_calling { return }
  if way == :click { tab.click("Choose {name}") } else { tab.press_in("Choose {name}", way.name) }
  match copy @source {
    none => @source = name
    some(source) => if name != source { @spend("{source} gets the tingle while {name} steps out") }
  }
}

fn Model.press(edit self, tab: BrowserTab, press: Press) {
  match press {
    :choose(person, way) => @choose(tab, names[person], way)
    :choose_twice(person, way) => for _ in 0..2 { @choose(tab, names[person], way) }
    :nobody => if copy @source is some(source) {
      tab.click("Nobody")
      @spend("{source} gets the tingle")
    }
    :cancel | :escape | :reload => {
      if press == :cancel { tab.click("Cancel") }
      if press == :escape { tab.press("escape") }
      if press == :reload { tab.reload() }
      @leave()
    }
  }
}

fn Model.compare(self, tab: BrowserTab) {
  expect tab.texts(css(".trial .sr-only"))[3..].map(card => Text(card.cut('.').0)) == @extras
  expect caption(tab).starts_with("Who gets the tingle?") == (@is_calling and @source is none)
  expect caption(tab).starts_with("And who steps out?") == (@source is not none)
  if @source is some(source) { expect tab.texts(css(".badge-of-trial")) == [source] }
}

fn play_out(presses: [Press]) {
  tab = open_tab("/")
  tab.click("Mute")
  var model = Model {}
  for press in presses {
    if model.extras.size == 3 { return }
    if not model.is_calling { tab.click("Call your own trial") }
    model.is_calling = true
    model.press(tab, press)
    wait(1s)
    model.compare(tab)
  }
}

test "a call is spent just by choosing a guest, and then another or Nobody" (presses: Presses) {
  set_time_limit(120s)
  play_out(presses)
}
