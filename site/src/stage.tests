// The stage stays where it is on the screen while it's being marked.
import test_tabs { BrowserTab, css, open_blank_tab, open_tab, wait }
import ./helpers { count_marked, mark_of }

with test_tabs

fn open_phone(act: Str, width: Int, height: Int) -> BrowserTab {
  tab = open_blank_tab()
  tab.add_touch_screen()
  tab.resize(width, height)
  tab.visit("/?act={act}")
  tab
}

fn stage_box(tab: BrowserTab) -> test_tabs.BoundingBox { tab.bounding_box(css(".stage")) }

// Presses the middle of a gap, and 0.7 seconds later the same spot on the screen.
fn press_twice(tab: BrowserTab, pair: Str, is_touch: Bool) {
  gap = tab.bounding_box(pair)
  for _ in 0..2 {
    body = tab.bounding_box(css("body"))
    (x, y) = (gap.x + gap.width / 2.0 - body.x, gap.y + gap.height / 2.0 - body.y)
    if is_touch {
      tab.finger_down(css("body"), x, y)
      tab.finger_up()
    } else {
      tab.point_at(css("body"), x, y)
      tab.pointer_down()
      tab.pointer_up()
    }

    wait(700ms)
  }
}

test "a straight drag that closes a hint joins just the guests along it" {
  set_time_limit(120s)
  (act, width, height, length) = each(
    ("lessons-1", 390, 664, 3),
    ("lessons-1", 360, 640, 3),
    ("lessons-1", 375, 667, 3),
    ("hall-6", 390, 664, 6),
  )

  row = ["Mabel", "Ned", "Opal", "Percy", "Queenie", "Rufus"]
  tab = open_phone(act, width, height)
  tab.tap("Hint")
  before = stage_box(tab)
  tab.finger_down(css(".scene"), 70.0, 340.0)
  tab.finger_move(css(".scene"), F64(70 + 120 * (length - 1)), 340.0)
  tab.finger_up()
  for i in 1..length {
    expect mark_of(tab, "{row[i - 1]} and {row[i]}") == "holding hands"
  }

  expect count_marked(tab) == length - 1 and stage_box(tab) == before
}

test "two taps on one spot cross a gap out, though the first closes a hint" {
  tab = open_phone("hall-6", 390, 664)
  tab.tap("Hint")
  press_twice(tab, "Opal and Percy", true)
  expect mark_of(tab, "Opal and Percy") == "not holding hands" and count_marked(tab) == 1
}

test "two clicks on one spot cross a gap out, where the tally only just fits beside the tools" {
  tab = open_tab("/?act=hall-6")
  tab.resize(each(1040, 1054, 1080), 768)
  before = stage_box(tab)
  press_twice(tab, "Ernest and Flora", false)
  expect mark_of(tab, "Ernest and Flora") == "not holding hands" and stage_box(tab) == before
}
