import test_tabs { BrowserTab, css, open_tab, wait }
import ./helpers {
  click_each, count_marked, dials, double_press, jumpers, letters_of, mark_of, open_screen,
  solve_first_lesson, stage_letter, standings, tally,
}

with test_tabs

const parlor = "/?act=parlor-1"
const inked = "holding hands"
const pencilled = "holding hands, in pencil"
const invitation = "Every trial agrees. Ink it to finish the act."
const why_locked = "That gap is inked, and ink can't change while you're supposing."

// A and B each pencil a route that explains Trial 4, but B's clashes with Trial 1. A is left
// staged.
fn weighing_two_routes() -> BrowserTab {
  tab = open_tab(parlor)
  click_each(tab, ["Suppose", "Ada and Basil", "Basil and Clara"])
  expect standings(tab)[3] == "agrees" and standings(tab)[0] == "to do"
  expect tally(tab)[0] == "1 open chain" and mark_of(tab, "Ada and Basil") == pencilled
  tab.click("Suppose")
  expect count_marked(tab) == 0 and letters_of(tab) == "A [B]"
  click_each(tab, ["Basil and Clara", "Clara and Digby"])
  expect standings(tab)[3] == "agrees" and standings(tab)[0] == "clashes"
  expect tab.is_visible("Supposition A") and tab.has_text("Supposition B, clashes", "clashes")
  stage_letter(tab, "A")
  expect tab.count(css(".clash")) == 1 and tab.is_visible("Supposition B, clashes")
  expect standings(tab)[0] == "to do" and letters_of(tab) == "[A] B"
  tab
}

test "each supposition has its own pencil marks, and the cards follow the one on the stage" {
  tab = weighing_two_routes()
  expect tab.texts(css(".suppositions .sr-only")) == ["Supposition A is on the stage."]
}

test "ink can't be changed while supposing, but it does take up hands" {
  tab = open_tab(parlor)
  click_each(tab, ["Ada and Basil", "Gus and Hattie", "Gus and Hattie"])
  click_each(tab, ["Suppose", "Basil and Clara", "Basil and Hattie"])
  expect tab.is_visible("Basil has only two hands.") and not tab.is_visible(why_locked)
  pair = each("Ada and Basil", "Gus and Hattie")
  match each(0..3) {
    0 => tab.click(pair)
    1 => tab.right_click(pair)
    else => tab.press_in(pair, "x")
  }

  expect tab.is_visible(why_locked) and count_marked(tab) == 3
  click_each(tab, ["Suppose", "Basil and Hattie"])
  expect mark_of(tab, "Basil and Hattie") == pencilled and tab.is_disabled("Ink what they share")
  click_each(tab, ["Drop it", "Drop it"])
  expect letters_of(tab) == "" and count_marked(tab) == 2
  expect mark_of(tab, "Ada and Basil") == inked
  expect mark_of(tab, "Gus and Hattie") == "not holding hands"
}

test "pencil is drawn and described apart from ink, on the stage and on the cards" {
  tab = open_tab(parlor)
  click_each(tab, ["Ada and Basil", "Gus and Hattie", "Gus and Hattie"])
  click_each(tab, ["Suppose", "Basil and Clara", "Ned and Opal", "Ned and Opal"])
  expect tab.attribute(css(".cross:not(.pencil)"), "d") == "M123 201l14 14m0-14l-14 14"
  expect tab.attribute(css(".cross.pencil"), "d") == "M243 333l14 14m0-14l-14 14M238 328h24v24h-24z"
  expect mark_of(tab, "Ned and Opal") == "not holding hands, in pencil"
  card = ".trials li:nth-child(1)"
  expect tab.attribute(css("{card} .lines"), "d") == "M8 8L24 8"
  expect tab.attribute(css("{card} .pencil"), "d") == "M24 8L40 8"
  expect tab.texts(css("{card} .sr-only"))[1] == "Judged with supposition A in pencil."
}

test "there are six letters, which are reused, and a double click or tap drops only one" {
  is_touch = each(false, true)
  tab = open_screen("/?act=hall-1", 390, 800, is_touch)
  for _ in 0..7 { tab.press("s") }
  expect letters_of(tab) == "A B C D E [F]" and tab.is_disabled("Suppose")
  stage_letter(tab, "C")
  double_press(tab, "Drop it", is_touch)
  expect letters_of(tab) == "[A] B D E F"
  tab.click("Suppose")
  expect letters_of(tab) == "A B [C] D E F" and count_marked(tab) == 0
}

test "the keyboard stays on Drop it, and goes to Suppose after the last one" {
  tab = open_tab(parlor)
  for _ in 0..2 { tab.press("s") }
  tab.press_in("Drop it", "enter")
  expect letters_of(tab) == "[A]" and tab.is_focused("Drop it")
  tab.press("enter")
  expect letters_of(tab) == "" and tab.is_focused("Suppose")
}

test "a solved act can't be supposed on" {
  tab = open_tab("/")
  tab.click("Mute")
  solve_first_lesson(tab)
  tab.press("s")
  expect tab.is_disabled("Suppose") and letters_of(tab) == ""
  tab.click("Undo")
  expect tab.is_enabled("Suppose")
}

test "a replay follows the pencil, and stops when another supposition is staged" {
  tab = open_tab("/")
  click_each(tab, ["Mute", "Ada and Basil", "Suppose", "Suppose", "Basil and Clara", "Replay"])
  wait(1300ms)
  expect jumpers(tab) == ["Ada", "Basil", "Clara"] and tab.count(css(".turning")) == 1
  stage_letter(tab, "A")
  expect jumpers(tab) == ["Ada", "Basil"] and tab.count(css(".turning")) == 0
}

test "what they share can be inked, and taken back, and so can one of them" {
  tab = weighing_two_routes()
  tab.click("Ink what they share")
  expect mark_of(tab, "Basil and Clara") == inked and count_marked(tab) == 1
  expect letters_of(tab) == "" and tab.is_focused("Suppose")
  tab.click("Undo")
  expect letters_of(tab) == "[A] B" and count_marked(tab) == 2
  expect mark_of(tab, "Ada and Basil") == pencilled and mark_of(tab, "Basil and Clara") == pencilled
  stage_letter(tab, "B")
  expect mark_of(tab, "Clara and Digby") == pencilled and count_marked(tab) == 2
  tab.click("Drop it")
  expect letters_of(tab) == "[A]" and tab.is_disabled("Ink what they share")
  tab.click("Ink it")
  expect mark_of(tab, "Ada and Basil") == inked and mark_of(tab, "Basil and Clara") == inked
  expect count_marked(tab) == 2 and tab.is_enabled("Hint")
}

test "undoing an inking stages what was inked, however often it's redone" {
  tab = open_tab(parlor)
  click_each(tab, ["Ada and Basil", "Suppose", "Suppose"])
  expect tab.is_disabled("Ink it") and tab.is_disabled("Ink what they share")
  click_each(tab, ["Ned and Opal", "Ink it", "Undo"])
  stage_letter(tab, "A")
  click_each(tab, ["Redo", "Undo"])
  expect letters_of(tab) == "A [B]"
}

test "pencil that fits every trial is only invited, and wins once it's inked" {
  tab = open_tab("/")
  click_each(tab, ["Mute", "Ada and Basil", "Basil and Clara", "Gus and Mabel", "Mabel and Ned"])
  click_each(tab, ["Hattie and Ivor", "Suppose"])
  expect not tab.is_visible(invitation)
  tab.click("Ivor and Opal")
  expect standings(tab) == ["agrees", "agrees", "agrees"] and tab.is_visible(invitation)
  tab.reload()
  expect mark_of(tab, "Ivor and Opal") == pencilled and tab.is_visible(invitation)
  expect not tab.is_visible("Bravo!") and not tab.is_visible("Choose Ada")
  tab.click("Programme")
  expect tab.texts(css(".score"))[0] == "0 of 3 solved"
  click_each(tab, ["Close", "Ink it"])
  expect tab.is_visible("Bravo!") and tab.is_focused(css(".finale")) and tab.is_disabled("Suppose")
  expect not tab.is_visible(invitation)

  // A trial for fun can't stay on the stage once the answer is back in pencil.
  click_each(tab, ["Choose Ned", "Undo"])
  expect mark_of(tab, "Ivor and Opal") == pencilled and letters_of(tab) == "[A]"
  expect tab.texts(css(".eyebrow")) == ["Trial 1"]
}

test "a trial that's called while supposing runs on the secret, and only then shows a clash" {
  tab = open_tab(parlor)
  click_each(tab, ["Mute", "Suppose", "Ulric and Violet"])
  expect tab.is_visible("Supposition A")
  click_each(tab, ["Call your own trial", "Choose Violet", "Nobody"])
  wait(5s)
  expect dials(tab) == ("0 0 1 1", "0 0 0 2") and tab.is_visible("Supposition A, clashes")
  tab.click("Drop it")
  expect tab.texts(css(".trial b"))[6..] == ["Extra 1"] and tab.is_visible("2 left")
}

test "six letters that all clash fit a small phone, and Undo is in view on a common one" {
  tab = open_tab("/?act=hall-1")
  for pair in ["Ernest and Flora", "Yara and Ernest"] { tab.right_click(pair) }
  for _ in 0..6 { tab.press("s") }
  tab.resize(390, 800)
  undo = tab.bounding_box("Undo")
  expect undo.y + undo.height <= 800.0
  tab.resize(320, 700)
  expect tab.count(css(".clash")) == 6 and not tab.overflows_horizontally(css("html"))
  expect not tab.overflows_horizontally("Supposition F, clashes")
}
