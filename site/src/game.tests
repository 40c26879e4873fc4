// Plays Lesson 3 at random, beside a plain model that shares no code with the page.
//
//   Ada - Basil    Clara - Digby        0 - 1   2 - 3
//    |      |                |          |   |       |
//   Gus - Hattie   Ivor  - Jemima       4 - 5   6 - 7
import test_tabs { BrowserTab, css, open_tab, wait }
import ./helpers { caption, choose_trial, click_each, dials, mark_of, tally }

with test_tabs

const names: List<Text> = ["Ada", "Basil", "Clara", "Digby", "Gus", "Hattie", "Ivor", "Jemima"]

data Pair { a: Int, b: Int }

const secret =
  [(0, 1), (2, 3), (4, 5), (6, 7), (0, 4), (1, 5), (3, 7)].map(((a, b)) => Pair { a, b })

const decoys = [(1, 2), (5, 6), (2, 6)].map(((a, b)) => Pair { a, b })
const pairs = secret + decoys

fn label_of(pair: Pair) -> Text { "{names[pair.a]} and {names[pair.b]}" }

fn hands_of(person: Int, held: [Pair]) -> Int {
  held.count(pair => pair.a == person or pair.b == person)
}

// Nobody steps out if `absent` is the source.
data Run { source: Int, absent: Int }

const set_runs: List<Run> =
  [(0, 1), (0, 4), (3, 3), (2, 3)].map(((source, absent)) => Run { source, absent })

fn reached_by(run: Run, held: [Pair]) -> List<Int> {
  var reached = Set.of([run.source])
  for _ in names {
    for Pair { a, b } in held {
      is_cut = run.absent != run.source and (a == run.absent or b == run.absent)
      if not is_cut and (reached.has(a) or reached.has(b)) {
        reached.add(a)
        reached.add(b)
      }
    }
  }

  List.filled_by(names.size, person => person).filter(person => reached.has(person))
}

fn rows_of(people: [Int]) -> Text { "{people.count(it => it < 4)} {people.count(it => it >= 4)}" }

data Model {
  held: List<Pair> = [],
  crossed: List<Pair> = [],
  runs: List<Run> = set_runs,
  staged: Run = set_runs[0],
}

fn Model.is_solved(self) -> Bool {
  @held.size == secret.size and @held.all(pair => secret.has(pair))
}

type Person = Int where 0 <= it < 8
type PairNumber = Int where 0 <= it < 10

type Step =
  | click(PairNumber)
  | solve
  | clear
  | call(Person, Person)
  | card(Person)
  | turn(is_forward: Bool)
  | replay
  | reload

type Steps = List<Step> where it.size <= 14

fn Model.click(edit self, tab: BrowserTab, pair: Pair) {
  if @is_solved() { return }
  tab.click(label_of(pair))
  if @held.has(pair) {
    @held.retain(other => other != pair)
    @crossed.push(pair)
  } else if @crossed.has(pair) {
    @crossed.retain(other => other != pair)
  } else if hands_of(pair.a, @held) < 2 and hands_of(pair.b, @held) < 2 {
    @held.push(pair)
  }
}

fn Model.clear(edit self, tab: BrowserTab) {
  if @held.is_empty() and @crossed.is_empty() { return }
  tab.click("Clear")
  expect tab.is_visible("Rub out {(@held.size + @crossed.size).with_noun("mark", "marks")}?")
  tab.click("Rub them out")
  (@held, @crossed) = ([], [])
  if not @runs.has(@staged) { @staged = @runs[0] }
}

fn Model.step(edit self, tab: BrowserTab, step: Step) {
  match step {
    :click(number) => @click(tab, pairs[number])
    :solve => {
      @clear(tab)
      for pair in secret { @click(tab, pair) }
    }
    :clear => @clear(tab)
    :call(source, _) if @is_solved() => {
      tab.click("Choose {names[source]}")
      @staged = Run { source, absent: source }
    }
    :call(source, absent) => if @runs.size < set_runs.size + 3 {
      click_each(tab, ["Call your own trial", "Choose {names[source]}", "Choose {names[absent]}"])
      if absent == source { tab.click("Nobody") }
      @staged = Run { source, absent }
      if not @runs.has(@staged) { @runs.push(@staged) }
    }
    :card(number) => {
      choose_trial(tab, number % @runs.size + 1)
      @staged = @runs[number % @runs.size]
    }
    :turn(is_forward) => {
      tab.press(if is_forward { "n" } else { "p" })
      order = if is_forward { copy @runs } else { @runs.reversed() }
      following = order.find(@staged).map(at => order[at + 1..]) else []
      @staged = following.first() else order[0]
    }
    :replay => tab.click("Replay")
    :reload => {
      tab.reload()
      @staged = @runs[0]
    }
  }
}

fn Model.compare(self, tab: BrowserTab) {
  (real, marked) = (reached_by(@staged, secret), reached_by(@staged, @held))
  expect caption(tab).starts_with("{names[@staged.source]} gets the tingle")
  expect dials(tab) == (rows_of(real), rows_of(marked))
  jumpers = names.filter(name => tab.count(css(".guest.jumped[data-name={name}]")) == 1)
  expect jumpers == marked.map(person => names[person])
  expect tab.texts(css(".trial .standing")).map(word => word == "agrees")
    == @runs.map(run => rows_of(reached_by(run, secret)) == rows_of(reached_by(run, @held)))
  expect tab.is_visible("Bravo!") == @is_solved()
  expect tab.is_visible("Call your own trial") == (@runs.size < 7 and not @is_solved())

  // Each chain has two ends, and each ring has one member who comes first.
  people = List.filled_by(names.size, person => person)
  chains = people.count(person => hands_of(person, @held) == 1) / 2
  rings = people.count(source => {
    group = reached_by(Run { source, absent: source }, @held)
    group[0] == source and group.all(person => hands_of(person, @held) == 2)
  })

  expect tally(tab).map(text => text.cut(' ').0.to_int()) == [some(chains), some(rings)]
  if @is_solved() { return }
  for pair in pairs {
    mark = if @held.has(pair) {
      "holding hands"
    } else if @crossed.has(pair) {
      "not holding hands"
    } else {
      "not marked"
    }

    expect mark_of(tab, label_of(pair)) == mark
  }
}

fn play_out(steps: [Step]) {
  tab = open_tab("/?act=lessons-3")
  tab.click("Mute")
  var model = Model {}
  for step in steps {
    model.step(tab, step)
    wait(5s)
    model.compare(tab)
  }
}

test "the page agrees with a plain model, whatever is played" (steps: Steps) {
  set_time_limit(120s)
  play_out(steps)
}

test "the page agrees with the model through every call, a win and a fresh start" {
  play_out([
    :call(6, 7), :call(0, 1), :call(5, 5), :click(7), :click(0), :click(5), :reload, :call(7, 2),
    :card(6), :solve, :call(1, 1), :clear, :click(9), :click(9), :replay, :reload,
  ])
}

test "the page agrees with the model as the notebook is turned, from a card or from none" {
  turn = Step.turn(each(true, false))
  play_out([:call(6, 7), turn, turn, :solve, :call(1, 1), turn, turn])
}
