import test_tabs { css, open_tab }
import ./helpers { caption, choose_trial, click_each, dials, jumpers, standings }

with test_tabs

// In lesson 2, Clara-Basil-Hattie-Gus-Ada is one chain and Mabel-Ned-Opal-Ivor is another.
const lesson = "/?act=lessons-2"

test "each card shows its trial's counts, and who got the tingle or stepped out" {
  tab = open_tab(lesson)
  expect tab.texts(css(".trial .sketch text")).chunks(3).map(rows => rows.join(" "))
    == ["0 1 3", "0 0 2", "3 2 0", "2 2 0"]
  expect tab.texts(css(".trial .sr-only"))[1]
    == "Ned gets the tingle while Opal steps out. Jumped, by row: 0, 0, 2."
  expect tab.count(css(".trials li:nth-child(2) [transform^='translate(24 40)'] .source-sign")) == 1
  expect tab.count(css(".trials li:nth-child(2) [transform^='translate(40 40)'] .absent-sign")) == 1
}

test "choosing a card puts its trial on the stage" {
  tab = open_tab(lesson)
  expect caption(tab) == "Mabel gets the tingle. 4 guests jumped. Your marks reach 1 so far."
  expect dials(tab) == ("0 1 3", "0 0 1") and tab.count(css(".guest.absent")) == 0
  choose_trial(tab, 4)
  expect caption(tab).starts_with("Clara gets the tingle while Ada steps out. 4 guests jumped.")
  expect dials(tab) == ("2 2 0", "1 0 0")
  expect tab.attribute(css(".guest.absent"), "data-name") == "Ada"
  expect tab.count(css(".badge-of-trial[transform='translate(310 76)'] .source-sign")) == 1
  expect tab.count(css(".badge-of-trial[transform='translate(70 76)'] .absent-sign")) == 1
  expect tab.texts(css(".dial[transform='translate(422 340)'] .seen")) == ["0"]
  expect tab.texts(css(".scene .name")) == ["Clara", "Ada"]
  expect tab.texts(css(".trial[aria-pressed=true] b")) == ["Trial 4"]
  expect tab.texts(css(".eyebrow")) == ["Trial 4"]
}

test "the tingle follows the player's marks, and stops at whoever stepped out" {
  tab = open_tab(lesson)
  click_each(tab, ["Mabel and Ned", "Ned and Opal", "Ivor and Opal"])
  expect jumpers(tab) == ["Ivor", "Mabel", "Ned", "Opal"]
  expect caption(tab).ends_with("Your marks agree.") and dials(tab) == ("0 1 3", "0 1 3")
  expect tab.attribute(css(".trials li:nth-child(1) .lines"), "d")
    == "M8 40L24 40M24 40L40 40M40 24L40 40"
  choose_trial(tab, 2)
  expect jumpers(tab) == ["Mabel", "Ned"]
  expect tab.count(css(".trials li:nth-child(2) .reached")) == 1
  expect tab.count(css(".trials li:nth-child(2) [transform^='translate(8 40)'] .reached")) == 1
  expect standings(tab) == ["agrees", "agrees", "to do", "to do"]
}

test "marks that explain one trial can clash with another" {
  tab = open_tab(lesson)
  click_each(tab, ["Mabel and Ned", "Ned and Opal", "Gus and Mabel"])
  expect standings(tab) == ["agrees", "clashes", "to do", "to do"]
  choose_trial(tab, 2)
  expect caption(tab).ends_with("Your marks make too many jump in row 2.")
  expect tab.texts(css(".dial.over .marked")) == ["1"] and tab.count(css(".dial.met")) == 2
}

test "crosses that hem the tingle in are a clash too" {
  tab = open_tab(lesson)
  click_each(tab, ["Mabel and Ned", "Mabel and Ned", "Gus and Mabel", "Gus and Mabel"])
  expect caption(tab).ends_with("Your marks stop the tingle at 1.")
}
