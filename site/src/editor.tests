// Uses Undo and Redo at random while another tab is busy, beside a plain model.
import test_tabs { BrowserTab, css, open_tab, wait }
import ./helpers { click_each, letters_of, mark_of, stage_letter }

with test_tabs

const lesson = "/?act=lessons-2"

// These two share no guest, so no mark on them is refused.
const pairs: List<Text> = ["Ada and Basil", "Ned and Opal"]
const marks: List<Text> = ["not marked", "holding hands", "not holding hands"]

type PairNumber = Int where 0 <= it < 2
type Here = click(PairNumber) | clear | undo | redo | hint
type Elsewhere = nothing | marks_this_act(PairNumber) | marks_another_act | calls_a_trial
type Turns = List<(Here, Elsewhere)> where it.size <= 6

// Each pair's place in `marks`.
type Marks = [Int; 2]

data Model {
  now: Marks = [0, 0],
  earlier: List<Marks> = [],
  later: List<Marks> = [],
  has_hint: Bool = false,
}

fn clicked(before: Marks, number: PairNumber) -> Marks {
  var after = before
  after[number] = (after[number] + 1) % marks.size
  after
}

fn Model.change_to(edit self, changed: Marks) {
  self = Model { now: changed, earlier: @earlier + [@now] }
}

fn play_out(turns: [(Here, Elsewhere)]) {
  (tab, other, third) = (open_tab(lesson), open_tab(lesson), open_tab("/?act=lessons-1"))
  other.click("Mute")
  var model = Model {}
  for (here, elsewhere) in turns {
    match here {
      :click(number) => {
        tab.click(pairs[number])
        model.change_to(clicked(model.now, number))
      }
      :clear => if model.now != [0, 0] {
        click_each(tab, ["Clear", "Rub them out"])
        model.change_to([0, 0])
      }
      :undo => if model.earlier.pop() is some(before) {
        tab.click("Undo")
        model = Model { now: before, earlier: model.earlier, later: model.later + [model.now] }
      }
      :redo => if model.later.pop() is some(after) {
        tab.click("Redo")
        model = Model { now: after, earlier: model.earlier + [model.now], later: model.later }
      }
      :hint => {
        tab.click("Hint")
        model.has_hint = true
      }
    }

    // Whether a hint outlasts this tab's own marks is tested in hint_card.tests.
    if here != :hint { model.has_hint = tab.count(css(".hint")) == 1 }
    wait(100ms)
    match elsewhere {
      :nothing => {}
      :marks_this_act(number) => {
        other.click(pairs[number])
        model = Model { now: clicked(model.now, number) }
      }
      :marks_another_act => third.click(pairs[0])
      :calls_a_trial => click_each(other, ["Call your own trial", "Choose Ada", "Nobody"])
    }

    wait(100ms)
    expect pairs.map(pair => mark_of(tab, pair)) == model.now.map(mark => marks[mark])
    expect tab.is_disabled("Undo") == model.earlier.is_empty()
    expect tab.is_disabled("Redo") == model.later.is_empty()
    expect (tab.count(css(".hint")) == 1) == model.has_hint
  }
}

test "Undo, Redo and a hint last until another tab changes this act's marks" (turns: Turns) {
  set_time_limit(120s)
  play_out(turns)
}

test "they outlast a call and another act's marks, but not this act's" {
  play_out([
    (:click(0), :marks_another_act), (:clear, :calls_a_trial), (:undo, :marks_another_act),
    (:hint, :calls_a_trial), (:hint, :marks_this_act(1)), (:click(0), :nothing),
  ])
}

// The rest of this file supposes at random, beside a second model. The first three of these pairs
// all need one of Basil's hands.
const routes: List<Text> = ["Ada and Basil", "Basil and Clara", "Basil and Hattie", "Ned and Opal"]
const initials: List<Text> = ["A", "B", "C", "D", "E", "F"]

type Route = Int where 0 <= it < 4
type Place = Int where 0 <= it < 6

// Each route's place in `marks`.
type Layer = [Int; 4]

const unmarked: Layer = [0, 0, 0, 0]

data Paper { ink: Layer = unmarked, pencil: [Layer?; 6] = [none; 6] }
data Deed { before: Paper, after: Paper, staged_before: Place?, letter: Place? }

data Desk {
  paper: Paper = Paper {},
  staged: Place? = none,
  done: List<Deed> = [],
  undone: List<Deed> = [],
}

type Move =
  | mark(Route)
  | suppose
  | suppose_and_mark(Route)
  | stage(Place)
  | drop
  | ink
  | ink_shared
  | clear
  | undo
  | redo
  | reload

type Moves = List<Move> where it.size <= 12

fn Paper.open(self) -> List<Place> {
  places: List<Place> = [0, 1, 2, 3, 4, 5]
  places.filter(place => @pencil[place] is not none)
}

fn Paper.shared(self) -> Layer {
  layers = @pencil.filter_map(layer => layer)
  var shared = unmarked
  for route in 0..4 {
    if layers.size >= 2 and layers.all(layer => layer[route] == layers[0][route]) {
      shared[route] = layers[0][route]
    }
  }

  shared
}

fn Paper.inked_with(self, layer: Layer) -> Paper {
  var ink = @ink
  for route in 0..4 { ink[route] += layer[route] }
  Paper { ink }
}

fn Desk.layer(self) -> Layer {
  if @staged is some(place) { @paper.pencil[place] else panic("that isn't open") } else { unmarked }
}

fn Desk.show(edit self, letter: Place?) {
  @staged = if letter is some(it) and @paper.open().has(it) { it } else { @paper.open().first() }
}

fn Desk.do(edit self, after: Paper, letter: Place?) {
  @done.push(Deed { before: @paper, after, staged_before: @staged, letter })
  (@paper, @undone) = (after, [])
  @show(letter)
}

fn Desk.mark(edit self, tab: BrowserTab, route: Route) {
  tab.click(routes[route])
  var after = copy @paper, layer = @layer()
  if @staged is some(place) {
    if after.ink[route] != 0 { return }
    layer[route] = (layer[route] + 1) % 3
    after.pencil[place] = layer
  } else {
    after.ink[route] = (after.ink[route] + 1) % 3
  }

  if after.inked_with(layer).ink[..3] != [1, 1, 1] { @do(after, copy @staged) }
}

fn Desk.suppose(edit self, tab: BrowserTab) {
  tab.press("s")
  var after = copy @paper
  place = after.pencil.find(none) else return
  after.pencil[place] = unmarked
  @do(after, place)
}

fn Desk.move(edit self, tab: BrowserTab, move: Move) {
  staged = copy @staged
  match move {
    :mark(route) => @mark(tab, route)
    :suppose => @suppose(tab)
    :suppose_and_mark(route) => {
      @suppose(tab)
      @mark(tab, route)
    }
    :stage(number) => if @paper.open().get(number % max(1, @paper.open().size)) is some(place) {
      stage_letter(tab, initials[place])
      @staged = place
    }
    :drop => if staged is some(place) {
      tab.click("Drop it")
      var after = copy @paper
      after.pencil[place] = none
      @do(after, staged)
    }
    :ink => if @layer() != unmarked {
      tab.click("Ink it")
      @do(@paper.inked_with(@layer()), staged)
    }
    :ink_shared => if @paper.shared() != unmarked {
      tab.click("Ink what they share")
      @do(@paper.inked_with(@paper.shared()), staged)
    }
    :clear => if @paper != Paper {} {
      count =
        ([@paper.ink] + @paper.pencil.filter_map(it => it)).sum(it => it.count(mark => mark > 0))
      tab.click("Clear")
      expect tab.is_visible("Rub out {count.with_noun("mark", "marks")}?")
      tab.click("Rub them out")
      @do(Paper {}, staged)
    }
    :undo => if @done.pop() is some(deed) {
      tab.click("Undo")
      @paper = deed.before
      @show(deed.staged_before)
      @undone.push(deed)
    }
    :redo => if @undone.pop() is some(deed) {
      tab.click("Redo")
      @paper = deed.after
      @show(deed.letter)
      @done.push(deed)
    }
    :reload => {
      tab.reload()
      self = Desk { paper: @paper, staged: @paper.open().first() }
    }
  }
}

fn Desk.compare(self, tab: BrowserTab) {
  for route, pair in routes {
    pencil = @layer()[route]
    expect mark_of(tab, pair)
      == if pencil == 0 { marks[@paper.ink[route]] } else { "{marks[pencil]}, in pencil" }
  }

  expect letters_of(tab)
    == @paper.open()
      .map(it => if it == @staged { "[{initials[it]}]" } else { initials[it] })
      .join(" ")
  expect tab.is_disabled("Ink it") == (@layer() == unmarked)
  expect tab.is_disabled("Ink what they share") == (@paper.shared() == unmarked)
  expect tab.is_disabled("Undo") == @done.is_empty()
  expect tab.is_disabled("Redo") == @undone.is_empty()
}

fn suppose_through(moves: [Move]) {
  tab = open_tab(lesson)
  var desk = Desk {}
  for move in moves {
    desk.move(tab, move)
    desk.compare(tab)
  }
}

test "supposing agrees with a plain model, whatever is played" (moves: Moves) {
  set_time_limit(120s)
  suppose_through(moves)
}

test "it agrees through every kind of step, undone to the start and redone to the end" {
  moves: List<Move> = [
    :mark(0), :suppose_and_mark(1), :mark(2), :mark(0), :mark(3), :mark(3), :suppose_and_mark(2),
    :mark(3), :mark(3), :suppose, :stage(1), :drop, :undo, :stage(2), :drop, :ink_shared,
    :suppose_and_mark(1), :suppose_and_mark(2), :ink, :suppose, :suppose_and_mark(1), :clear,
  ]

  suppose_through(
    moves + List.filled(20, Move.undo) + List.filled(20, Move.redo) + [:undo, :reload]
  )
}
