// The stage stays where it is on the screen while it's being marked.
import test_tabs { BoundingBox, BrowserTab, css, open_blank_tab, open_tab, wait }
import ./helpers { click_each, count_marked, mark_of, pair_at }
import ./programme

with test_tabs

fn open_phone(act: Str, width: Int, height: Int) -> BrowserTab {
  tab = open_blank_tab()
  tab.add_touch_screen()
  tab.resize(width, height)
  tab.visit("/?act={act}")
  tab
}

fn stage_box(tab: BrowserTab) -> BoundingBox { tab.bounding_box(css(".stage")) }

// Presses the spot on the screen that's the middle of this box, whatever is there now.
fn press_at(tab: BrowserTab, box: BoundingBox, is_touch: Bool = false) {
  body = tab.bounding_box(css("body"))
  (x, y) = (box.x + box.width / 2.0 - body.x, box.y + box.height / 2.0 - body.y)
  if is_touch {
    tab.finger_down(css("body"), x, y)
    tab.finger_up()
  } else {
    tab.point_at(css("body"), x, y)
    tab.pointer_down()
    tab.pointer_up()
  }
}

fn press_twice(tab: BrowserTab, pair: Str, is_touch: Bool) {
  gap = tab.bounding_box(pair)
  for _ in 0..2 {
    press_at(tab, gap, is_touch: is_touch)
    wait(700ms)
  }
}

test "a straight drag that closes a hint joins just the guests along it" {
  set_time_limit(120s)
  (act, width, height, length) = each(
    ("lessons-1", 390, 664, 3),
    ("lessons-1", 360, 640, 3),
    ("lessons-1", 375, 667, 3),
    ("hall-6", 390, 664, 6),
  )

  row = ["Mabel", "Ned", "Opal", "Percy", "Queenie", "Rufus"]
  tab = open_phone(act, width, height)
  tab.tap("Hint")
  before = stage_box(tab)
  tab.finger_down(css(".scene"), 70.0, 340.0)
  tab.finger_move(css(".scene"), F64(70 + 120 * (length - 1)), 340.0)
  tab.finger_up()
  for i in 1..length {
    expect mark_of(tab, "{row[i - 1]} and {row[i]}") == "holding hands"
  }

  expect count_marked(tab) == length - 1 and stage_box(tab) == before
}

test "two taps on one spot cross a gap out, though the first closes a hint" {
  tab = open_phone("hall-6", 390, 664)
  tab.tap("Hint")
  press_twice(tab, "Opal and Percy", true)
  expect mark_of(tab, "Opal and Percy") == "not holding hands" and count_marked(tab) == 1
}

test "two clicks on one spot cross a gap out, where the tally only just fits beside the tools" {
  tab = open_tab("/?act=hall-6")
  tab.resize(each(1040, 1054, 1080), 768)
  before = stage_box(tab)
  press_twice(tab, "Ernest and Flora", false)
  expect mark_of(tab, "Ernest and Flora") == "not holding hands" and stage_box(tab) == before
}

type Width = Int where 320 <= it <= 1500
type Height = Int where 320 <= it <= 1000
type Scroll = Int where 0 <= it <= 900

// `mark` picks one of the gaps that are in the window.
type Step = mark(u8) | take_hint | undo | redo | hint | suppose | scroll_to(Scroll)
type Steps = List<Step> where it.size <= 8

fn expect_stage_to_stay(tab: BrowserTab, height: Height, steps: [Step]) {
  for step in steps {
    before = stage_box(tab)
    match step {
      :mark(number) => {
        gaps = tab.bounding_boxes(css(".gap")).filter(gap => 0.0 < gap.y < F64(height) - gap.height)
        if not gaps.is_empty() { press_at(tab, gaps[number % gaps.size]) }
      }
      :take_hint => if tab.count(css(".hint")) == 1 {
        tab.fire_event(css(".hint .primary"), "click")
      }
      :undo => tab.press("ctrl+z")
      :redo => tab.press("ctrl+shift+z")
      :hint => tab.press("h")
      :suppose => tab.press("s")
      :scroll_to(top) => tab.scroll_by(css("body"), 0.0, F64(top) + tab.bounding_box(css("html")).y)
    }

    wait(600ms)
    if tab.is_visible("Bravo!") { return }
    if step is not (:hint | :scroll_to(_)) { expect stage_box(tab) == before }
  }
}

test "no mark moves or resizes the stage, in any window, however it's scrolled" (
  is_lesson: Bool,
  width: Width,
  height: Height,
  steps: Steps,
) {
  set_time_limit(120s)
  tab = open_tab(if is_lesson { "/?act=lessons-3" } else { "/?act=hall-6" })
  tab.resize(width, height)
  expect_stage_to_stay(tab, height, [Step.hint] + steps)
}

test "it stays when a hint is taken, even from the foot of the page" {
  set_time_limit(120s)
  (width, height) = each((360, 640), (740, 360), (900, 400), (1280, 620))
  tab = open_tab("/?act=hall-6")
  tab.resize(width, height)
  steps: List<Step> = [:hint, :take_hint, :hint, :scroll_to(900), :take_hint, :undo]
  expect_stage_to_stay(tab, height, steps + [:suppose] + steps)
}

test "it stays when the invitation to ink comes and goes" {
  tab = open_tab("/?act=lessons-1")
  tab.resize(360, 640)
  tab.click("Suppose")
  for gap in programme.first_act.puzzle().secret.gaps() { tab.click(pair_at(gap)) }
  expect tab.count(css(".invitation")) == 1
  expect_stage_to_stay(tab, 640, [:scroll_to(900), :undo, :redo])
}

// A browser keeps whatever is at the top of the window still, by scrolling the page.
test "it stays when a caption that's half out of the window gets longer" {
  set_time_limit(120s)
  tab = open_tab("/?act=lessons-3")
  tab.resize(360, 400)
  click_each(tab, ["Ada and Gus", "Gus and Hattie", "Hattie and Ivor"])
  bottom = (stage_box(tab).y - tab.bounding_box(css("html")).y).to_int_clamped(100, 900)
  for top in bottom - 100..bottom by 10 {
    expect_stage_to_stay(tab, 400, [:scroll_to(top), :undo, :redo])
  }
}

test "at every width, the stage is the same with no marks, one chain or a dozen" {
  set_time_limit(120s)
  tab = open_tab("/?act=hall-6")
  widths = List.filled_by(80, i => if i < 10 { 320 + 50 * i } else { 860 + 6 * (i - 10) })
  var first = List<BoundingBox>()
  for held in ["", "0", "0,2,4,5,7,9,10,12,14,15,17,19"] {
    tab.store(:local, "progress", `{"attempts":{"hall-6":{"held":[` + held + "]}}}")
    for i, width in widths {
      tab.resize(width, 768)
      if held == "" { first.push(stage_box(tab)) }
      expect (width, stage_box(tab)) == (width, first[i])
    }
  }
}
