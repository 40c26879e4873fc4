import test_tabs { BrowserTab, css, open_tab, wait }
import ./helpers {
  caption, choose_trial, click_each, count_marked, letters_of, mark_of, stage_letter, standings,
  tally,
}

with test_tabs

const inked = "holding hands"
const crossed = "not holding hands"
const pencilled = "holding hands, in pencil"
const by_ink = "This hint goes by the ink, not the pencil."

fn advice(tab: BrowserTab) -> List<Text> { tab.texts(css(".hint .sr-only")) }

test "a hint stages its trial, and circles what follows from it" {
  tab = open_tab("/")
  choose_trial(tab, 3)
  tab.click("Hint")
  expect caption(tab).starts_with("Ada gets the tingle.")
  expect tab.has_text(css(".reasoning"), "only one route in Trial 1")
  expect advice(tab) == [
    "Ada and Basil were holding hands. Basil and Clara were holding hands. Ada and Gus weren't holding hands. Clara and Ivor weren't holding hands.",
  ]
  expect tab.count(css(".marker")) == 4
  expect tab.count(css(".marker[transform='translate(130 76)'] .held")) == 1
  expect tab.count(css(".marker[transform='translate(70 142)'] .apart")) == 1
  tab.click("Mark it for me")
  expect mark_of(tab, "Basil and Clara") == "holding hands"
  expect mark_of(tab, "Clara and Ivor") == "not holding hands" and advice(tab) == []
  tab.click("Undo")
  expect not tab.is_disabled("Redo") and tab.is_disabled("Clear")
}

// Ulric's trial has the whole bottom row jump and one guest above it, who must be at either end.
test "a hint draws each competing route, and circles only what they share" {
  tab = open_tab("/?act=parlor-4")
  click_each(tab, ["Hint", "Mark it for me", "Hint"])
  expect tab.has_text(css(".reasoning"), "2 possible routes in Trial 2")
  shared = "M8 8L24 8M24 8L40 8M40 8L56 8M8 56L24 56M24 56L40 56M40 56L56 56M8 8L8 24"
  expect tab.attribute(css(".hint figure:nth-child(1) .lines"), "d") == "{shared}M8 40L8 56"
  expect tab.attribute(css(".hint figure:nth-child(2) .lines"), "d") == "{shared}M56 40L56 56"
  expect tab.count(css(".marker")) == 3 and tab.count(css(".marker .held")) == 3
}

test "a hint stays while it's marked by hand, and goes when something else is" {
  tab = open_tab("/")
  click_each(tab, ["Hint", "Ada and Basil", "Ada and Gus"])
  expect tab.count(css(".marker")) == 3
  tab.click("Ada and Gus")
  expect tab.count(css(".marker")) == 2
  tab.click("Ned and Opal")
  expect tab.count(css(".marker")) == 0 and advice(tab) == []
}

test "a hint points out a wrong handhold or a wrong cross before anything else" {
  tab = open_tab("/")
  (pair, clicks) = each(("Ned and Opal", 1), ("Mabel and Ned", 2))
  for _ in 0..clicks { tab.click(pair) }
  tab.press("h")
  expect tab.is_visible("Look again at the circled gap, between {pair}.")
  tab.click("Rub it out")
  expect mark_of(tab, pair) == "not marked" and not tab.is_visible("A mark is wrong")
}

test "a hint can be dismissed, and there are none once the act is solved" {
  tab = open_tab("/")
  click_each(tab, ["Mute", "Hint", "Dismiss"])
  expect tab.count(css(".marker")) == 0
  for _ in 0..3 { click_each(tab, ["Hint", "Mark it for me"]) }
  expect tab.is_visible("Bravo!") and tab.is_disabled("Hint")
}

// The wrong handhold fills Ned's hands, which mustn't hide the cross between him and Hattie.
test "taking a hint finishes it, even after a wrong mark on one of its circles" {
  tab = open_tab("/")
  click_each(tab, ["Hint", "Mark it for me", "Hint", "Ned and Opal"])
  expect tab.count(css(".marker[transform='translate(190 274)'] .apart")) == 1
  tab.click("Mark it for me")
  expect mark_of(tab, "Ned and Opal") == "not holding hands"
  expect mark_of(tab, "Hattie and Ned") == "not holding hands" and advice(tab) == []
}

test "a hint comes into view when the notebook has been scrolled down" {
  tab = open_tab("/?act=hall-6")
  tab.resize(1280, 680)
  choose_trial(tab, 13)
  tab.click("Hint")
  expect tab.bounding_box(css(".hint")).y >= 0.0
}

// Lesson 1's first hint, as it's shown while a supposition is open.
fn expect_first_hint(tab: BrowserTab) {
  expect tab.has_text(css(".reasoning"), "only one route in Trial 1") and tab.is_visible(by_ink)
  expect tab.count(css(".marker")) == 4
    and advice(tab) == [
      "Ada and Basil were holding hands. Basil and Clara were holding hands. Ada and Gus weren't holding hands. Clara and Ivor weren't holding hands.",
    ]
}

fn expect_first_hint_inked(tab: BrowserTab) {
  expect mark_of(tab, "Ada and Basil") == inked and mark_of(tab, "Basil and Clara") == inked
  expect mark_of(tab, "Ada and Gus") == crossed and mark_of(tab, "Clara and Ivor") == crossed
}

test "a hint that's taken while supposing goes into the ink, and outlasts the suppositions" {
  tab = open_tab("/")
  click_each(tab, ["Suppose", "Hattie and Ivor", "Hint"])
  expect_first_hint(tab)
  tab.click("Mark it for me")
  expect_first_hint_inked(tab)
  expect letters_of(tab) == "[A]" and mark_of(tab, "Hattie and Ivor") == pencilled
  expect tally(tab)[0] == "2 open chains" and advice(tab) == []
  click_each(tab, ["Ada and Basil", "Drop it"])
  expect_first_hint_inked(tab)
  expect count_marked(tab) == 4
}

test "a hint's ink replaces the pencil, and one Undo brings that back" {
  tab = open_tab("/")
  click_each(tab, ["Suppose", "Ada and Basil", "Suppose", "Basil and Clara", "Basil and Clara"])
  tab.click("Mabel and Ned")
  tab.press("h")
  expect_first_hint(tab)
  stage_letter(tab, "A")
  expect_first_hint(tab)
  for step in ["Mark it for me", "Redo"] {
    tab.click(step)
    expect_first_hint_inked(tab)
    expect letters_of(tab) == "[A] B" and count_marked(tab) == 4 and tab.is_disabled("Ink it")
    stage_letter(tab, "B")
    expect_first_hint_inked(tab)
    expect mark_of(tab, "Mabel and Ned") == pencilled and count_marked(tab) == 5
    tab.click("Undo")
    expect letters_of(tab) == "[A] B" and count_marked(tab) == 1
    expect mark_of(tab, "Ada and Basil") == pencilled
    stage_letter(tab, "B")
    expect mark_of(tab, "Basil and Clara") == "not holding hands, in pencil"
    expect mark_of(tab, "Mabel and Ned") == pencilled and count_marked(tab) == 2
  }
}

test "a hint calls the ink wrong, but never the pencil" {
  tab = open_tab("/")
  click_each(tab, ["Ned and Opal", "Suppose", "Gus and Hattie", "Hint"])
  expect tab.is_visible("A mark is wrong") and tab.is_visible(by_ink)
  expect tab.count(css(".marker")) == 1 and advice(tab) == ["Ned and Opal weren't holding hands."]
  tab.click("Rub it out")
  expect mark_of(tab, "Ned and Opal") == "not marked" and letters_of(tab) == "[A]"
  expect mark_of(tab, "Gus and Hattie") == pencilled
  tab.click("Hint")
  expect not tab.is_visible("A mark is wrong")
  expect_first_hint(tab)
}

test "a hint stays up while its routes are pencilled, and taking it is saved and shared" {
  (tab, other) = (open_tab("/?act=parlor-4"), open_tab("/?act=parlor-4"))
  bottom_row = ["Silas and Tilly", "Tilly and Ulric", "Ulric and Violet"]
  click_each(tab, ["Hint", "Mark it for me", "Hint"])
  expect tab.has_text(css(".reasoning"), "2 possible routes in Trial 2")
  expect not tab.is_visible(by_ink)
  ink_count = count_marked(tab) + 3
  click_each(tab, ["Suppose", "Mabel and Silas", "Suppose", "Percy and Violet"])
  expect tab.count(css(".marker")) == 3 and tab.is_visible(by_ink)
  expect advice(tab) == [bottom_row.map(pair => "{pair} were holding hands.").join(" ")]
  tab.click("Mark it for me")
  expect letters_of(tab) == "A [B]"
  wait(100ms)
  if each(false, true) { tab.reload() }
  for viewer in [tab, other] {
    for (letter, pair) in [("A", "Mabel and Silas"), ("B", "Percy and Violet")] {
      stage_letter(viewer, letter)
      expect bottom_row.all(it => mark_of(viewer, it) == inked) and standings(viewer)[1] == "agrees"
      expect mark_of(viewer, pair) == pencilled and count_marked(viewer) == ink_count + 1
    }
  }
}

test "a hint that wins discards the suppositions, and one Undo brings them back" {
  tab = open_tab("/")
  click_each(tab, ["Mute", "Hint", "Mark it for me", "Hint", "Mark it for me"])
  click_each(tab, ["Suppose", "Hattie and Ivor", "Hint"])
  expect tab.count(css(".marker")) == 2
  expect advice(tab) == ["Hattie and Ivor were holding hands. Ivor and Opal were holding hands."]
  tab.click("Mark it for me")
  expect tab.is_visible("Bravo!") and letters_of(tab) == "" and tab.is_disabled("Hint")
  tab.click("Undo")
  expect letters_of(tab) == "[A]" and mark_of(tab, "Hattie and Ivor") == pencilled
  expect mark_of(tab, "Ivor and Opal") == "not marked"
}

test "a hint keeps its circles through any work in pencil, and through undoing it" {
  tab = open_tab("/")
  click_each(tab, ["Hint", "Suppose"])
  for step in [
    "Ada and Basil", "Ada and Gus", "Ned and Opal", "Undo", "Redo", "Suppose", "Basil and Clara",
    "Drop it", "Undo", "Drop it",
  ] {
    tab.click(step)
    expect_first_hint(tab)
  }

  tab.click("Drop it")
  expect tab.count(css(".marker")) == 4 and not tab.is_visible(by_ink)
  tab.click("Undo")
  expect_first_hint(tab)
}

test "whatever else closes a hint still does while supposing" {
  (tab, other) = (open_tab("/"), open_tab("/"))
  click_each(tab, ["Mabel and Ned", "Suppose", "Hattie and Ivor", "Hint"])
  wait(100ms)
  expect advice(tab).size == 1
  match each(0..6) {
    0 => tab.click("Dismiss")
    1 => tab.click("Call your own trial")
    2 => tab.click("Ink it")
    3 => click_each(tab, ["Clear", "Rub them out"])
    4 => click_each(tab, ["Undo", "Undo", "Undo"])
    else => other.click("Ned and Opal")
  }

  wait(100ms)
  expect advice(tab) == []
}

test "a pencil cross shows beside the circle that covers it" {
  tab = open_tab("/")
  tab.click("Hint")
  tab.right_click("Basil and Clara")
  click_each(tab, ["Suppose", "Ada and Basil"])
  for pair in ["Ada and Gus", "Ned and Opal"] { tab.right_click(pair) }
  expect tab.count(css(".marker")) == 4 and tab.count(css(".pinned-cross")) == 1
  expect tab.attribute(css(".pinned-cross"), "transform") == "translate(70 142)"
  tab.click("Suppose")
  expect tab.count(css(".marker")) == 4 and tab.count(css(".pinned-cross")) == 0
}

// The hint fills Basil's hands, and so doesn't circle the gap between him and Hattie.
test "a pencil handhold gives way to a hint that needs its hand, and the player is told" {
  tab = open_tab("/")
  click_each(tab, ["Suppose", "Basil and Hattie", "Hattie and Ivor", "Suppose", "Ada and Gus"])
  tab.right_click("Basil and Hattie")
  click_each(tab, ["Suppose", "Basil and Hattie", "Hint", "Mark it for me"])
  expect tab.is_visible(
    "Nobody has three hands, so the pencil handholds that no longer fit are gone from A, C."
  )

  expect_first_hint_inked(tab)
  expect letters_of(tab) == "A B [C]" and count_marked(tab) == 4
  stage_letter(tab, "B")
  expect mark_of(tab, "Basil and Hattie") == "not holding hands, in pencil"
  stage_letter(tab, "A")
  expect mark_of(tab, "Hattie and Ivor") == pencilled and count_marked(tab) == 5
  tab.click("Undo")
  expect letters_of(tab) == "A B [C]" and mark_of(tab, "Basil and Hattie") == pencilled
  stage_letter(tab, "A")
  expect mark_of(tab, "Basil and Hattie") == pencilled and count_marked(tab) == 2
}

test "nothing is said of pencil that the ink replaces, or that a win discards" {
  tab = open_tab("/")
  click_each(tab, ["Mute", "Suppose", "Ada and Gus", "Hattie and Ned"])
  for _ in 0..3 {
    click_each(tab, ["Hint", "Mark it for me"])
    expect not tab.screen().contains("three hands")
  }

  expect tab.is_visible("Bravo!")
}

// What a hint says and draws, apart from its line about the ink.
fn told(tab: BrowserTab) -> List<Text?> {
  var parts = List<Text?>()
  for text in tab.texts(css(".eyebrow, .hint h3, .hint p:not(.by-ink)")) { parts.push(text) }
  for route in 1..=tab.count(css(".hint figure")) {
    parts.push(tab.attribute(css(".hint figure:nth-child({route}) .lines"), "d"))
  }

  parts.push("{tab.count(css(".marker"))} circles")
  parts
}

// The pencil is one of the hint's routes, then a wrong turning, then hands that the hint needs.
test "a hint tells the same whatever is in pencil" {
  tab = open_tab("/?act=parlor-4")
  click_each(tab, ["Hint", "Mark it for me"])
  if each(false, true) { tab.right_click("Tilly and Ulric") }
  tab.click("Hint")
  without_pencil = told(tab)
  tab.click("Suppose")
  pencil = each(
    "Mabel and Silas,Silas and Tilly,Ulric and Violet",
    "Silas and Tilly,Silas and Tilly,Ned and Tilly",
    "Opal and Ulric,Ulric and Violet,Percy and Violet",
  )

  for pair in pencil.split(',') { tab.click(pair) }
  expect told(tab) == without_pencil
  click_each(tab, ["Dismiss", "Hint"])
  expect told(tab) == without_pencil and tab.is_visible(by_ink)
}
