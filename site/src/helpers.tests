// What the tests share. The first lessons' guests stand like this:
//
//   Ada    Basil   Clara
//   Gus    Hattie  Ivor
//   Mabel  Ned     Opal
import test_tabs { BrowserTab, css, open_blank_tab }
import ./cast
import ./grid

// A touch screen has to be there before the page loads.
pub fn open_screen(address: Str, width: Int, height: Int, is_touch: Bool) -> BrowserTab {
  tab = open_blank_tab()
  if is_touch { tab.add_touch_screen() }
  tab.resize(width, height)
  tab.visit(address)
  tab
}

pub fn open_phone(address: Str, width: Int = 390, height: Int = 800) -> BrowserTab {
  open_screen(address, width, height, is_touch: true)
}

pub fn double_press(tab: BrowserTab, target: Str, is_touch: Bool) {
  if is_touch {
    for _ in 0..2 { tab.tap(target) }
  } else {
    tab.double_click(target)
  }
}

pub fn click_each(tab: BrowserTab, labels: [Str]) {
  for label in labels { tab.click(label) }
}

pub fn mark_of(tab: BrowserTab, pair: Str) -> Text {
  tab.attribute(pair, "aria-description") else ""
}

pub fn tally(tab: BrowserTab) -> List<Text> { tab.texts(css(".tally li")) }

// What each row's dial shows: how many really jumped, and how many the marks account for.
pub fn dials(tab: BrowserTab) -> (Text, Text) {
  (tab.texts(css(".dial .seen")).join(" "), tab.texts(css(".dial .marked")).join(" "))
}

pub fn standings(tab: BrowserTab) -> List<Text> { tab.texts(css(".trial .standing")) }

pub fn caption(tab: BrowserTab) -> Text { tab.texts(css(".caption p")).join(" ") }

pub fn choose_trial(tab: BrowserTab, number: Int) {
  tab.click(css(".trials li:nth-child({number}) button"))
}

// The names of those who are shown to have jumped.
pub fn jumpers(tab: BrowserTab) -> List<Text> {
  names = List.filled_by(grid.guest_count, guest => cast.name_of(guest))
  names.filter(name => tab.count(css(".guest.jumped[data-name={name}]")) == 1)
}

pub fn solve_first_lesson(tab: BrowserTab) {
  click_each(tab, ["Ada and Basil", "Basil and Clara", "Gus and Mabel", "Mabel and Ned"])
  click_each(tab, ["Hattie and Ivor", "Ivor and Opal"])
}

pub fn between(a: grid.Guest, b: grid.Guest) -> grid.Gap {
  grid.gap_between(a, b) else panic("those guests aren't neighbors")
}

// The label of the button over a gap.
pub fn pair_at(gap: grid.Gap) -> Text {
  "{cast.name_of(grid.first_guest(gap))} and {cast.name_of(grid.second_guest(gap))}"
}

// The open suppositions' letters, with the one that's on the stage in brackets.
pub fn letters_of(tab: BrowserTab) -> Text {
  staged = tab.texts(css(".letter[aria-pressed=true] .initial"))
  tab.texts(css(".letter .initial")).map(it => if staged.has(it) { "[{it}]" } else { it }).join(" ")
}

pub fn stage_letter(tab: BrowserTab, letter: Str) { tab.click(css(".initial", text: letter)) }

// How many gaps are marked, in ink or in pencil.
pub fn count_marked(tab: BrowserTab) -> Int {
  tab.count(css(".gap")) - tab.count(css(".gap[aria-description='not marked']"))
}

// An act's saved work, with gaps and guests named as the page names them.
pub data Work {
  held: List<Text> = [],
  apart: List<Text> = [],
  // Who gets the tingle in each of the player's own trials.
  called: List<Text> = [],
  // The handholds in supposition A, then those in B, and so on.
  pencilled: List<List<Text>> = [],
}

// A tab that doesn't hear of this is then behind, though any other tab hears.
pub fn store_work(tab: BrowserTab, act: Str, work: Work, is_heard: Bool = true) {
  tab.store(:local, "progress", progress_json([(act, json_of(work))]), is_heard: is_heard)
}

// What's stored, given each act's id and its JSON.
pub fn progress_json(acts: [(Text, Text)]) -> Text {
  `{"attempts":{` + acts.map(((id, work)) => "\"{id}\":{work}").join(",") + "}}"
}

// This doesn't use the page's own encoder, so that a change to what's saved can't go unnoticed.
// An empty field is left out.
pub fn json_of(work: Work) -> Text {
  trials = work.called.map(name => `{"source":` + "{guest_named(name)}}")
  suppositions = List.filled_by(6, letter => {
    held = work.pencilled.get(letter) else return "null"
    `{"held":` + json_of_gaps(held) + `,"apart":[]}`
  })

  var fields = List<Text>()
  if not work.held.is_empty() { fields.push(`"held":` + json_of_gaps(work.held)) }
  if not work.apart.is_empty() { fields.push(`"apart":` + json_of_gaps(work.apart)) }
  if not trials.is_empty() { fields.push(`"own_trials":` + "[{trials.join(",")}]") }
  if not work.pencilled.is_empty() {
    fields.push(`"suppositions":` + "[{suppositions.join(",")}]")
  }

  "\{{fields.join(",")}}"
}

fn json_of_gaps(pairs: [Text]) -> Text { "[{pairs.map(pair => "{gap_named(pair)}").join(",")}]" }

fn gap_named(pair: Str) -> grid.Gap {
  List.filled_by(grid.gap_count, gap => pair_at(gap)).find(pair) else panic("there's no such gap")
}

fn guest_named(name: Str) -> grid.Guest {
  List.filled_by(grid.guest_count, guest => cast.name_of(guest)).find(name)
    else panic("there's no such guest")
}
