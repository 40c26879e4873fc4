import test_tabs { BrowserTab, css, open_tab, wait }
import ./helpers { choose_trial, click_each, jumpers, pair_at, solve_first_lesson, standings }

with test_tabs

test "finding every handhold ends the act, and leads to the next" {
  tab = open_tab("/")
  solve_first_lesson(tab)
  expect tab.texts(css(".summary")) == ["It was 3 open chains. No other handholds fit every trial."]
  expect standings(tab) == ["agrees", "agrees", "agrees"] and not tab.is_visible("Ada and Basil")
  tab.click("On to Lesson 2")
  expect tab.texts(css("h2")) == ["Lesson 2"] and not tab.is_visible("Bravo!")
  expect tab.is_disabled("Undo")
  tab.back()
  expect tab.is_visible("Bravo!")
}

test "a ring has to be closed, and a chain has to be left open" {
  tab = open_tab("/?act=lessons-3")
  click_each(tab, ["Clara and Digby", "Digby and Jemima", "Ivor and Jemima", "Clara and Ivor"])
  click_each(tab, ["Ada and Basil", "Ada and Gus", "Gus and Hattie"])
  expect standings(tab) == ["agrees", "to do", "agrees", "clashes"]
  tab.click("Basil and Hattie")
  expect not tab.is_visible("Bravo!")
  tab.click("Clara and Ivor")
  expect tab.has_text(css(".summary"), "It was 1 open chain and 1 closed ring.")
}

test "a solved act can be cleared and played again" {
  tab = open_tab("/")
  solve_first_lesson(tab)
  click_each(tab, ["Clear", "Rub them out"])
  expect not tab.is_visible("Bravo!") and tab.is_visible("Ada and Basil")
}

test "every trial is replayed in turn, until the player chooses one" {
  tab = open_tab("/")
  tab.click("Mute")
  solve_first_lesson(tab)
  choose_trial(tab, 3)
  tab.click("Replay every trial")
  wait(1500ms)
  expect jumpers(tab) == ["Ada", "Basil", "Clara"]
  wait(2s)
  expect jumpers(tab) == ["Gus", "Mabel", "Ned"]
  choose_trial(tab, 1)
  wait(10s)
  expect jumpers(tab) == ["Ada", "Basil", "Clara"]
}

// Presses "Replay every trial", and lists each trial that's played, with who jumps on each beat.
fn watch_replay(tab: BrowserTab) -> List<(Text, List<Text>)> {
  tab.click("Replay every trial")
  var played = List<(Text, List<Text>)>(), seen = List<Text>(), idle = 0

  // This looks more often than the beats come, and stops once the machine has rested for 3 seconds.
  while idle < 10 {
    wait(300ms)
    if tab.count(css(".machine.turning")) == 0 {
      idle += 1
      continue
    }

    if idle > 0 or played.is_empty() {
      played.push((tab.texts(css(".eyebrow"))[0], []))
      (seen, idle) = ([], 0)
    }

    newcomers = jumpers(tab).filter(name => not seen.has(name))
    if not newcomers.is_empty() { played[played.size - 1].1.push(newcomers.join(" and ")) }
    seen.extend(newcomers)
  }

  played
}

test "the player's own trials are replayed too, but not one that was just for fun" {
  tab = open_tab("/")
  click_each(tab, ["Mute", "Call your own trial", "Choose Ada", "Choose Basil"])
  click_each(tab, ["Call your own trial", "Choose Ned", "Nobody"])
  solve_first_lesson(tab)
  tab.click("Choose Ivor")
  expect watch_replay(tab) == [
    ("Trial 1", ["Ada", "Basil", "Clara"]),
    ("Trial 2", ["Gus", "Mabel", "Ned"]),
    ("Trial 3", ["Opal", "Ivor", "Hattie"]),
    ("Extra 1", ["Ada"]),
    ("Extra 2", ["Ned", "Mabel", "Gus"]),
  ]
  expect tab.texts(css(".eyebrow")) == ["Extra 2"] and jumpers(tab) == ["Gus", "Mabel", "Ned"]
}

test "whatever cards the notebook has are replayed once each, in order, from wherever the stage was" {
  set_time_limit(120s)
  act = Act { room: :lessons, number: each(1..=3) }
  tab = open_tab("/?act={act.id()}")
  tab.click("Mute")
  for name in ["Hattie", "Basil", "Ivor"][..each(0..=3)] {
    click_each(tab, ["Call your own trial", "Choose {name}", "Nobody"])
  }

  for gap in act.puzzle().secret.gaps() { tab.click(pair_at(gap)) }
  if each(true, false) { tab.click("Choose Clara") } else { tab.press("p") }
  cards = tab.texts(css(".trial b"))
  expect watch_replay(tab).map(((title, _)) => title) == cards
  expect tab.texts(css(".trial[aria-pressed=true] b")) == cards[cards.size - 1..]
}

test "a trial's rival is shown with the counts that it would have given" {
  tab = open_tab("/")
  solve_first_lesson(tab)
  choose_trial(tab, 2)
  tab.click("What was Trial 2 for?")
  expect tab.texts(css(".purpose figure:first-child text")) == ["0", "1", "2"]

  // In the rival, Ned also holds Opal's hand, which joins two chains into one.
  expect tab.texts(css(".purpose figure:last-child text")) == ["0", "3", "3"]
}

test "the last act can be solved, and has nothing after it" {
  set_time_limit(120s)
  tab = open_tab("/?act=hall-20")
  tab.click("Mute")
  for gap in Act { room: :hall, number: 20 }.puzzle().secret.gaps() { tab.click(pair_at(gap)) }
  expect tab.is_visible("Bravo!") and tab.count(css(".finale a")) == 0
}
