// Tabs that hear of each other's saves. merge.tests has those that don't.
import test_tabs { css, open_tab, wait }
import ./helpers { click_each, letters_of, mark_of, tally }

with test_tabs

test "two tabs share their marks, and neither can undo the other's" {
  (first, second) = (open_tab("/"), open_tab("/"))
  first.click("Ada and Basil")
  wait(100ms)
  second.click("Ned and Opal")
  wait(100ms)
  expect tally(first)[0] == "2 open chains" and tally(second)[0] == "2 open chains"
  expect first.is_disabled("Undo") and not second.is_disabled("Undo")
}

test "work on another act in another tab doesn't take away Undo or a hint" {
  (tab, other) = (open_tab("/?act=lessons-2"), open_tab("/?act=lessons-1"))
  click_each(tab, ["Mabel and Ned", "Clear", "Rub them out", "Hint"])
  wait(100ms)
  other.click("Ada and Basil")
  wait(100ms)
  expect tab.is_visible("Mark it for me") and tab.is_enabled("Undo")
  tab.click("Undo")
  expect mark_of(tab, "Mabel and Ned") == "holding hands"
}

test "a tab keeps the supposition that it has on the stage, whatever another one opens" {
  (tab, other) = (open_tab("/"), open_tab("/"))
  tab.click("Hint")
  for (labels, letters) in [
    ("Suppose,Suppose", "[A] B"),
    ("Supposition A,Drop it", "[B]"),
    ("Suppose", "A [B]"),
  ] {
    for label in labels.split(',') { other.click(label) }
    wait(100ms)
    expect letters_of(tab) == letters and tab.count(css(".hint")) == 0
  }

  tab.click("Ada and Basil")
  wait(100ms)
  expect letters_of(other) == "[A] B" and mark_of(other, "Ada and Basil") == "not marked"
  expect other.is_disabled("Undo") and tab.is_enabled("Undo")
}

// The rest of this file uses Undo and Redo at random while other tabs are busy, beside a plain
// model.
const lesson = "/?act=lessons-2"

// These two share no guest, so no mark on them is refused.
const pairs: List<Text> = ["Ada and Basil", "Ned and Opal"]
const marks: List<Text> = ["not marked", "holding hands", "not holding hands"]

type PairNumber = Int where 0 <= it < 2
type Here = click(PairNumber) | clear | undo | redo | hint
type Elsewhere = nothing | marks_this_act(PairNumber) | marks_another_act | calls_a_trial
type Turns = List<(Here, Elsewhere)> where it.size <= 6

// Each pair's place in `marks`.
type Marks = [Int; 2]

data Model {
  now: Marks = [0, 0],
  earlier: List<Marks> = [],
  later: List<Marks> = [],
  has_hint: Bool = false,
}

fn clicked(before: Marks, number: PairNumber) -> Marks {
  var after = before
  after[number] = (after[number] + 1) % marks.size
  after
}

fn Model.change_to(edit self, changed: Marks) {
  self = Model { now: changed, earlier: @earlier + [@now] }
}

fn play_out(turns: [(Here, Elsewhere)]) {
  (tab, other, third) = (open_tab(lesson), open_tab(lesson), open_tab("/?act=lessons-1"))
  other.click("Mute")
  var model = Model {}
  for (here, elsewhere) in turns {
    match here {
      :click(number) => {
        tab.click(pairs[number])
        model.change_to(clicked(model.now, number))
      }
      :clear => if model.now != [0, 0] {
        click_each(tab, ["Clear", "Rub them out"])
        model.change_to([0, 0])
      }
      :undo => if model.earlier.pop() is some(before) {
        tab.click("Undo")
        model = Model { now: before, earlier: model.earlier, later: model.later + [model.now] }
      }
      :redo => if model.later.pop() is some(after) {
        tab.click("Redo")
        model = Model { now: after, earlier: model.earlier + [model.now], later: model.later }
      }
      :hint => {
        tab.click("Hint")
        model.has_hint = true
      }
    }

    // Whether a hint outlasts this tab's own marks is tested in hint_card.tests.
    if here != :hint { model.has_hint = tab.count(css(".hint")) == 1 }
    wait(100ms)
    match elsewhere {
      :nothing => {}
      :marks_this_act(number) => {
        other.click(pairs[number])
        model = Model { now: clicked(model.now, number) }
      }
      :marks_another_act => third.click(pairs[0])
      :calls_a_trial => click_each(other, ["Call your own trial", "Choose Ada", "Nobody"])
    }

    wait(100ms)
    expect pairs.map(pair => mark_of(tab, pair)) == model.now.map(mark => marks[mark])
    expect tab.is_disabled("Undo") == model.earlier.is_empty()
    expect tab.is_disabled("Redo") == model.later.is_empty()
    expect (tab.count(css(".hint")) == 1) == model.has_hint
  }
}

test "Undo, Redo and a hint last until another tab changes this act's marks" (turns: Turns) {
  set_time_limit(120s)
  play_out(turns)
}

test "they outlast a call and another act's marks, but not this act's" {
  play_out([
    (:click(0), :marks_another_act), (:clear, :calls_a_trial), (:undo, :marks_another_act),
    (:hint, :calls_a_trial), (:hint, :marks_this_act(1)), (:click(0), :nothing),
  ])
}
