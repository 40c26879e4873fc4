import test_tabs { open_tab }
import ./cast { name_of }
import ./helpers { caption, choose_trial, click_each, dials, standings }

test "Lesson 2's advice names both guests in the trial that it's about" {
  trial = puzzle(2).clues[1].trial
  absent = trial.absent else panic("nobody steps out")
  expect advice(2)[0].contains(name_of(trial.source)) and advice(2)[0].contains(name_of(absent))
}

test "Lesson 1 is solved by the steps in README.md" with test_tabs {
  tab = open_tab("/?act=lessons-1")
  expect caption(tab).starts_with("Ada gets the tingle.") and dials(tab).0 == "3 0 0"
  click_each(tab, ["Ada and Basil", "Basil and Clara"])
  expect standings(tab) == ["agrees", "to do", "to do"]
  choose_trial(tab, 2)
  expect caption(tab).starts_with("Gus gets the tingle.") and dials(tab).0 == "0 1 2"
  click_each(tab, ["Gus and Mabel", "Mabel and Ned"])
  choose_trial(tab, 3)
  expect caption(tab).starts_with("Opal gets the tingle.") and dials(tab).0 == "0 2 1"
  click_each(tab, ["Ivor and Opal", "Hattie and Ivor"])
  expect standings(tab) == ["agrees", "agrees", "agrees"] and tab.is_visible("Bravo!")
  expect tab.is_visible("On to Lesson 2")
}
