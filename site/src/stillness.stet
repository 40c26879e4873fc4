// Measures the length that the page has to keep, so that the stage stays still when a hint closes.
// site/stillness.css uses it, and explains how it works with the other rules there.
import page

// Only here do the style sheets put the notebook below the stage. Following a wider window too
// would move every page test to Chromium, since the simulated browser has no scrolling.
const narrow_window = "(max-width: 859px)"

// How far down the page the window's bottom edge is, in pixels.
pub var length_in_use = 0.0

task follow_window {
  loop {
    is_narrow = Window.matches_media(narrow_window)
    await Window.wait_for(if is_narrow { ["resize", "scroll"][..] } else { ["resize"][..] })
    whole = page.rect("html") else panic("a page has a root")

    // A phone can be pulled past the end of the page, which mustn't make it longer.
    @length_in_use = min((F64(Window.size().1) - whole.y).ceil(), whole.height)
  }
}
