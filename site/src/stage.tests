// The stage stays where it is on the screen while it's being marked, or a trial is being called.
// site/stillness.css says how.
import random
import test_tabs { BoundingBox, BrowserTab, css, open_tab, wait }
import ./helpers {
  Work, click_each, count_marked, letters_of, mark_of, open_phone, pair_at, stage_letter,
  store_work,
}
import ./programme

with test_tabs

fn stage_box(tab: BrowserTab) -> BoundingBox { tab.bounding_box(css(".stage")) }

// This is a point of the body, since a step that aimed at the stage would scroll it into view.
fn middle_of(tab: BrowserTab, box: BoundingBox) -> (F64, F64) {
  body = tab.bounding_box(css("body"))
  (box.x + box.width / 2.0 - body.x, box.y + box.height / 2.0 - body.y)
}

// Presses the spot on the screen that's the middle of this box, whatever is there now.
fn press_at(tab: BrowserTab, box: BoundingBox, is_touch: Bool = false) {
  (x, y) = middle_of(tab, box)
  if is_touch {
    tab.finger_down(css("body"), x, y)
    tab.finger_up()
  } else {
    tab.point_at(css("body"), x, y)
    tab.pointer_down()
    tab.pointer_up()
  }
}

fn press_twice(tab: BrowserTab, pair: Str, is_touch: Bool) {
  gap = tab.bounding_box(pair)
  for _ in 0..2 {
    press_at(tab, gap, is_touch: is_touch)
    wait(700ms)
  }
}

test "a straight drag that closes a hint joins just the guests along it" {
  set_time_limit(120s)
  (act, width, height, length) = each(
    ("lessons-1", 390, 664, 3),
    ("lessons-1", 360, 640, 3),
    ("lessons-1", 375, 667, 3),
    ("hall-6", 390, 664, 6),
  )

  row = ["Mabel", "Ned", "Opal", "Percy", "Queenie", "Rufus"]
  tab = open_phone("/?act={act}", width, height)
  tab.tap("Hint")
  before = stage_box(tab)
  start = middle_of(tab, tab.bounding_box(css(".guest[data-name=Mabel]")))
  end = middle_of(tab, tab.bounding_box(css(".guest[data-name={row[length - 1]}]")))
  tab.finger_down(css("body"), start.0, start.1)
  tab.finger_move(css("body"), end.0, end.1)
  tab.finger_up()
  for i in 1..length {
    expect mark_of(tab, "{row[i - 1]} and {row[i]}") == "holding hands"
  }

  expect count_marked(tab) == length - 1 and stage_box(tab) == before
}

test "two taps on one spot cross a gap out, though the first closes a hint" {
  tab = open_phone("/?act=hall-6", 390, 664)
  tab.tap("Hint")
  press_twice(tab, "Opal and Percy", true)
  expect mark_of(tab, "Opal and Percy") == "not holding hands" and count_marked(tab) == 1
}

test "a phone's page keeps its length when a mark closes a hint, until it's scrolled up" {
  tab = open_phone("/?act=hall-6", 390, 664)
  before = tab.bounding_box(css("html"))
  tab.tap("Hint")
  scrolled = tab.bounding_box(css("html"))
  press_at(tab, tab.bounding_box("Opal and Percy"), is_touch: true)
  wait(600ms)
  closed = tab.bounding_box(css("html"))
  expect tab.count(css(".hint")) == 0 and closed.y == scrolled.y and closed.height > before.height
  tab.scroll_by(css("body"), 0.0, closed.y)
  wait(600ms)
  expect tab.bounding_box(css("html")) == before
}

test "two clicks on one spot cross a gap out, where the tally only just fits beside the tools" {
  tab = open_tab("/?act=hall-6")
  tab.resize(each(1040, 1054, 1080), 768)
  before = stage_box(tab)
  press_twice(tab, "Ernest and Flora", false)
  expect mark_of(tab, "Ernest and Flora") == "not holding hands" and stage_box(tab) == before
}

// `mark` picks one of the gaps that are in the window.
type Step = mark(Int) | take_hint | undo | redo | hint | suppose | scroll_to(Int)

fn expect_stage_to_stay(tab: BrowserTab, height: Int, steps: [Step]) {
  tab.set_frame_rate(4)
  for step in steps {
    if tab.is_visible("Bravo!") { return }
    before = stage_box(tab)
    match step {
      :mark(number) => {
        gaps = tab.bounding_boxes(css(".gap")).filter(gap => 0.0 < gap.y < F64(height) - gap.height)
        if not gaps.is_empty() { press_at(tab, gaps[number % gaps.size]) }
      }
      :take_hint => if tab.count(css(".hint")) == 1 {
        tab.fire_event(css(".hint .primary"), "click")
      }
      :undo => tab.press("ctrl+z")
      :redo => tab.press("ctrl+shift+z")
      :hint => tab.press("h")
      :suppose => tab.press("s")
      :scroll_to(top) => tab.scroll_by(css("body"), 0.0, F64(top) + tab.bounding_box(css("html")).y)
    }

    wait(600ms)
    may_move = step is :hint | :scroll_to(_) or tab.is_visible("Bravo!")
    if not may_move { expect stage_box(tab) == before }
  }
}

// A page is slow to load in Chromium, so each run goes through several windows.
test "no mark moves or resizes the stage, in any window, however it's scrolled" {
  set_time_limit(120s)
  var rng = random.new(each(0..6))
  tab = open_tab(each("/?act=lessons-3", "/?act=hall-6"))
  for _ in 0..6 {
    height = 320 + rng.below(680)
    tab.resize(320 + rng.below(1200), height)
    var steps: List<Step> = [:hint, :scroll_to(rng.below(900)), :mark(rng.below(60)), :take_hint]
    steps.extend([:mark(rng.below(60)), :undo, :redo])
    if rng.below(4) == 0 { steps.push(:suppose) }
    rng.shuffle(edit steps)
    expect_stage_to_stay(tab, height, steps)
  }
}

test "it stays when a hint is taken, even from the foot of the page" {
  set_time_limit(120s)
  (act, width, height) = each(
    ("hall-6", 360, 640),
    ("hall-6", 740, 360),
    ("hall-6", 900, 400),
    ("hall-6", 1280, 620),
    ("lessons-1", 868, 634),
  )

  tab = open_tab("/?act={act}")
  tab.resize(width, height)
  steps: List<Step> = [:hint, :take_hint, :hint, :scroll_to(900), :take_hint, :undo]
  expect_stage_to_stay(tab, height, steps + [:suppose] + steps)
}

test "it stays when the invitation to ink comes and goes" {
  tab = open_tab("/?act=lessons-1")
  tab.resize(360, 640)
  tab.click("Suppose")
  for gap in programme.first_act.puzzle().secret.gaps() { tab.click(pair_at(gap)) }
  expect tab.count(css(".invitation")) == 1
  expect_stage_to_stay(tab, 640, [:scroll_to(900), :undo, :redo])
}

// A browser keeps whatever is at the top of the window still, by scrolling the page.
test "it stays when a caption that's half out of the window gets longer" {
  set_time_limit(120s)
  tab = open_tab("/?act=lessons-3")
  tab.resize(360, 400)
  click_each(tab, ["Ada and Gus", "Gus and Hattie", "Hattie and Ivor"])
  bottom = (stage_box(tab).y - tab.bounding_box(css("html")).y).to_int_clamped(100, 900)
  for top in bottom - 100..bottom by 10 {
    expect_stage_to_stay(tab, 400, [:scroll_to(top), :undo, :redo])
  }
}

test "at every width, the stage is the same with no marks, one chain or a dozen" {
  set_time_limit(120s)
  tab = open_tab("/?act=hall-6")
  widths = List.filled_by(80, i => if i < 10 { 320 + 50 * i } else { 860 + 6 * (i - 10) })
  var first = List<BoundingBox>()
  dozen: List<Text> = [
    "Ada and Basil", "Clara and Digby", "Edith and Felix", "Gus and Hattie", "Ivor and Jemima",
    "Kofi and Lottie", "Mabel and Ned", "Opal and Percy", "Queenie and Rufus", "Silas and Tilly",
    "Ulric and Violet", "Walter and Xanthe",
  ]

  for chains in [0, 1, 12] {
    store_work(tab, "hall-6", Work { held: dozen[..chains] })
    for i, width in widths {
      tab.resize(width, 768)
      if chains == 0 { first.push(stage_box(tab)) }
      expect (width, stage_box(tab)) == (width, first[i])
    }
  }
}

test "the stage stays put when the caption gets longer" {
  tab = open_tab("/?act=lessons-3")
  tab.resize(each(390, 880, 1200), 900)
  before = tab.bounding_box(css(".stage"))
  click_each(tab, ["Ada and Gus", "Gus and Hattie", "Hattie and Ivor"])
  expect tab.bounding_box(css(".stage")) == before
}

// If the stage moved, the second half of a double click could land on another guest.
test "the second question fits above the stage, which stays put" {
  tab = open_tab("/?act=lessons-2")
  tab.resize(each(320, 390, 860, 1200), 900)
  tab.click("Call your own trial")
  before = tab.bounding_box(css(".stage"))
  tab.click("Choose Ada")
  expect tab.bounding_box(css(".stage")) == before
  expect not tab.bounding_box(css(".caption")).overlaps(before)
}

test "the stage stays put, in view with all six letters, as they're opened, switched and dropped" {
  set_time_limit(120s)
  (width, act) = each((390, "hall-1"), (1280, "hall-1"), (1280, "hall-6"))
  tab = open_tab("/?act={act}")
  tab.resize(width, 800)

  // These scroll a phone's page, or a laptop's notebook.
  has_hint = each(false, true)
  if has_hint {
    tab.click("Hint")
    if width == 1280 { tab.focus("Call your own trial") }
  }

  stage = tab.bounding_box(css(".stage"))
  for _ in 0..7 { tab.press("s") }
  expect tab.bounding_box(css(".stage")) == stage and stage.y >= 0.0
  for box in [stage, tab.bounding_box("Supposition A"), tab.bounding_box("Supposition F")] {
    expect box.y >= 0.0 and box.y + box.height <= 800.0 and box.x + box.width <= F64(width)
  }

  stage_letter(tab, "C")
  for _ in 0..6 {
    expect tab.bounding_box(css(".stage")) == stage
    tab.click("Drop it")
  }

  expect tab.bounding_box(css(".stage")) == stage and letters_of(tab) == ""
  if has_hint { tab.click("Dismiss") }
  expect tab.bounding_box(css(".stage")) == stage
}
