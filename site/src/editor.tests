import test_tabs { BrowserTab, css, open_tab }
import ./helpers { click_each, count_marked, letters_of, mark_of, pair_at, stage_letter, tally }
import ./hint { Hint, hint_for }
import ./layout
import ./lessons

with test_tabs

test "Undo and Redo step through the marks, and through Clear" {
  tab = open_tab("/")
  expect tab.is_disabled("Undo") and tab.is_disabled("Redo") and tab.is_disabled("Clear")
  click_each(tab, ["Ada and Basil", "Ned and Opal", "Clear", "Rub them out"])
  expect tally(tab)[0] == "0 open chains"
  tab.click("Undo")
  expect tally(tab)[0] == "2 open chains"
  tab.click("Undo")
  expect mark_of(tab, "Ned and Opal") == "not marked" and tally(tab)[0] == "1 open chain"
  tab.click("Redo")
  expect mark_of(tab, "Ned and Opal") == "holding hands"
  tab.click("Gus and Hattie")
  expect tab.is_disabled("Redo")
}

test "a refused handhold isn't a step to undo" {
  tab = open_tab("/")
  click_each(tab, ["Gus and Hattie", "Hattie and Ivor", "Basil and Hattie", "Undo"])
  expect mark_of(tab, "Hattie and Ivor") == "not marked"
}

test "Undo and Redo stage the supposition that they change, and switching is no step" {
  tab = open_tab("/?act=parlor-1")
  click_each(tab, ["Suppose", "Suppose", "Ada and Basil", "Suppose"])
  stage_letter(tab, "A")
  tab.click("Undo")
  expect letters_of(tab) == "A [B]" and count_marked(tab) == 1
  stage_letter(tab, "A")
  tab.click("Undo")
  expect letters_of(tab) == "A [B]" and count_marked(tab) == 0
  stage_letter(tab, "A")
  tab.click("Redo")
  expect letters_of(tab) == "A [B]" and count_marked(tab) == 1
  click_each(tab, ["Drop it", "Undo"])
  expect letters_of(tab) == "A [B]" and mark_of(tab, "Ada and Basil") == "holding hands, in pencil"
}

// The rest of this file supposes and takes hints at random, beside a plain model. The first three
// of these pairs all need one of Basil's hands.
const pairs: List<Text> = ["Ada and Basil", "Basil and Clara", "Basil and Hattie", "Ned and Opal"]
const marks: List<Text> = ["not marked", "holding hands", "not holding hands"]
const initials: List<Text> = ["A", "B", "C", "D", "E", "F"]

const riddle = lessons.puzzle(2)
const gaps = riddle.crowd.gaps().sorted()

type PairNumber = Int where 0 <= it < 4
type Place = Int where 0 <= it < 6

// For each of `gaps`, its mark's place in `marks`.
type Layer = [Int; 12]

const unmarked: Layer = [0; 12]

fn has_third_hand(layer: Layer) -> Bool {
  var hands = [0; grid.guest_count]
  for at, gap in gaps {
    if layer[at] != 1 { continue }
    hands[grid.first_guest(gap)] += 1
    hands[grid.second_guest(gap)] += 1
  }

  hands.any(count => count > 2)
}

fn notes_of(layer: Layer) -> Notes {
  var notes = Notes(riddle.crowd)
  for at, gap in gaps { expect notes.set(gap, Mark.all[layer[at]]) }
  notes
}

data Paper { ink: Layer = unmarked, pencil: [Layer?; 6] = [none; 6] }
data Deed { before: Paper, after: Paper, staged_before: Place?, letter: Place? }

data Desk {
  paper: Paper = Paper {},
  staged: Place? = none,
  done: List<Deed> = [],
  undone: List<Deed> = [],
  hint: Hint? = none,
}

type Move =
  | mark(PairNumber)
  | suppose
  | suppose_and_mark(PairNumber)
  | stage(Place)
  | drop
  | ink
  | ink_shared
  | clear
  | hint
  | take_hint
  | undo
  | redo
  | reload

type Moves = List<Move> where it.size <= 12

fn Paper.open(self) -> List<Place> {
  places: List<Place> = [0, 1, 2, 3, 4, 5]
  places.filter(place => @pencil[place] is not none)
}

fn Paper.shared(self) -> Layer {
  layers = @pencil.filter_map(layer => layer)
  var shared = unmarked
  for at in 0..gaps.size {
    if layers.size >= 2 and layers.all(layer => layer[at] == layers[0][at]) {
      shared[at] = layers[0][at]
    }
  }

  shared
}

fn Paper.inked_with(self, layer: Layer) -> Paper {
  var ink = @ink
  for at in 0..gaps.size { ink[at] += layer[at] }
  Paper { ink }
}

fn Paper.is_solved(self) -> Bool { notes_of(@ink).holds == riddle.secret }

// What a hint does to the ink is checked in hint.tests. This is what becomes of the pencil.
fn Paper.taking(self, hint: Hint) -> Paper {
  var after = Paper {}
  for at, gap in gaps { after.ink[at] = Int(hint.taken(notes_of(@ink)).mark_at(gap)) }
  if after.is_solved() { return after }
  for place, pencil in @pencil {
    before = pencil else continue
    var kept = unmarked
    for at in 0..gaps.size {
      if after.ink[at] == 0 { kept[at] = before[at] }
      if has_third_hand(after.inked_with(kept).ink) { kept[at] = 0 }
    }

    after.pencil[place] = kept
  }

  after
}

fn Desk.layer(self) -> Layer {
  if @staged is some(place) { @paper.pencil[place] else panic("that isn't open") } else { unmarked }
}

fn Desk.show(edit self, letter: Place?) {
  @staged = if letter is some(it) and @paper.open().has(it) { it } else { @paper.open().first() }
}

// Only a change to the ink can close a hint.
fn Desk.turn_to(edit self, after: Paper) {
  if @hint is some(hint) and after.ink != @paper.ink {
    is_of_use = hint.outlasts(notes_of(@paper.ink), notes_of(after.ink), riddle.crowd)
    if after.is_solved() or not is_of_use { @hint = none }
  }

  @paper = after
}

fn Desk.do(edit self, after: Paper, letter: Place?) {
  @done.push(Deed { before: @paper, after, staged_before: @staged, letter })
  @undone = []
  @turn_to(after)
  @show(letter)
}

fn Desk.mark(edit self, tab: BrowserTab, number: PairNumber) {
  if @paper.is_solved() { return }
  tab.click(pairs[number])
  at = gaps.find_where(gap => pair_at(gap) == pairs[number]) else panic("there's no such gap")
  var after = copy @paper, layer = @layer()
  if @staged is some(place) {
    if after.ink[at] != 0 { return }
    layer[at] = (layer[at] + 1) % 3
    after.pencil[place] = layer
  } else {
    after.ink[at] = (after.ink[at] + 1) % 3
  }

  if not has_third_hand(after.inked_with(layer).ink) { @do(after, copy @staged) }
}

fn Desk.suppose(edit self, tab: BrowserTab) {
  tab.press("s")
  if @paper.is_solved() { return }
  var after = copy @paper
  place = after.pencil.find(none) else return
  after.pencil[place] = unmarked
  @do(after, place)
}

fn Desk.ask(edit self, tab: BrowserTab) {
  tab.press("h")
  @hint = hint_for(riddle, notes_of(@paper.ink))
}

fn Desk.move(edit self, tab: BrowserTab, move: Move) {
  staged = copy @staged
  match move {
    :mark(number) => @mark(tab, number)
    :suppose => @suppose(tab)
    :suppose_and_mark(number) => {
      @suppose(tab)
      @mark(tab, number)
    }
    :stage(number) => if @paper.open().get(number % max(1, @paper.open().size)) is some(place) {
      stage_letter(tab, initials[place])
      @staged = place
    }
    :drop => if staged is some(place) {
      tab.click("Drop it")
      var after = copy @paper
      after.pencil[place] = none
      @do(after, staged)
    }
    :ink => if @layer() != unmarked {
      tab.click("Ink it")
      @do(@paper.inked_with(@layer()), staged)
    }
    :ink_shared => if @paper.shared() != unmarked {
      tab.click("Ink what they share")
      @do(@paper.inked_with(@paper.shared()), staged)
    }
    :clear => if @paper != Paper {} {
      count =
        ([@paper.ink] + @paper.pencil.filter_map(it => it)).sum(it => it.count(mark => mark > 0))
      tab.click("Clear")
      expect tab.is_visible("Rub out {count.with_noun("mark", "marks")}?")
      tab.click("Rub them out")
      @do(Paper {}, staged)
    }
    :hint => @ask(tab)
    :take_hint => {
      if @hint is none { @ask(tab) }
      hint = copy @hint else return
      tab.click(if hint.reason == :mistake { "Rub it out" } else { "Mark it for me" })
      @do(@paper.taking(hint), staged)
    }
    :undo => if @done.pop() is some(deed) {
      tab.click("Undo")
      @turn_to(deed.before)
      @show(deed.staged_before)
      @undone.push(deed)
    }
    :redo => if @undone.pop() is some(deed) {
      tab.click("Redo")
      @turn_to(deed.after)
      @show(deed.letter)
      @done.push(deed)
    }
    :reload => {
      tab.reload()
      self = Desk { paper: @paper, staged: @paper.open().first() }
    }
  }
}

fn Desk.compare(self, tab: BrowserTab) {
  expect tab.is_visible("Bravo!") == @paper.is_solved()
  for at, gap in gaps {
    if @paper.is_solved() { break }
    pencil = @layer()[at]
    expect mark_of(tab, pair_at(gap))
      == if pencil == 0 { marks[@paper.ink[at]] } else { "{marks[pencil]}, in pencil" }
  }

  circled = @hint.map(hint => hint.outstanding(notes_of(@paper.ink))) else []
  expect tab.count(css(".marker")) == circled.size
  for middle in circled.map(finding => layout.middle_of(finding.gap)) {
    expect tab.count(css(".marker[transform='translate({middle.x} {middle.y})']")) == 1
  }

  expect tab.count(css(".by-ink")) == if @hint is none or @staged is none { 0 } else { 1 }

  expect letters_of(tab)
    == @paper.open()
      .map(it => if it == @staged { "[{initials[it]}]" } else { initials[it] })
      .join(" ")
  expect tab.is_disabled("Ink it") == (@layer() == unmarked)
  expect tab.is_disabled("Ink what they share") == (@paper.shared() == unmarked)
  expect tab.is_disabled("Undo") == @done.is_empty()
  expect tab.is_disabled("Redo") == @undone.is_empty()
}

fn suppose_through(moves: [Move]) {
  tab = open_tab("/?act=lessons-2")
  tab.click("Mute")
  var desk = Desk {}
  for move in moves {
    desk.move(tab, move)
    desk.compare(tab)
  }
}

test "supposing agrees with a plain model, whatever is played" (moves: Moves) {
  set_time_limit(120s)
  suppose_through(moves)
}

test "it agrees through every kind of step, undone to the start and redone to the end" {
  moves: List<Move> = [
    :mark(0), :suppose_and_mark(1), :mark(2), :mark(0), :mark(3), :mark(3), :suppose_and_mark(2),
    :mark(3), :mark(3), :suppose, :stage(1), :drop, :undo, :stage(2), :drop, :ink_shared,
    :suppose_and_mark(1), :suppose_and_mark(2), :ink, :suppose, :suppose_and_mark(1), :clear,
  ]

  suppose_through(
    moves + List.filled(20, Move.undo) + List.filled(20, Move.redo) + [:undo, :reload]
  )
}

// The first hint rubs out Ada and Basil. Later ones replace pencil, need Basil's hands, and win.
test "it agrees through hints to the win, undone to the start and redone to the end" {
  moves: List<Move> = [
    :mark(0), :suppose_and_mark(1), :hint, :mark(3), :mark(3), :take_hint, :mark(0), :hint,
    :suppose_and_mark(2), :mark(0), :suppose, :drop, :stage(1),
  ]

  suppose_through(
    moves + List.filled(6, Move.take_hint) + List.filled(20, Move.undo) + List.filled(20, Move.redo)
  )
}
