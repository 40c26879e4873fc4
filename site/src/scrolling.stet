// A browser scrolls a page back if it gets too short to fill the window, as when a mark closes a
// hint. That would move the stage under a finger, so the page keeps the length that's in use.
import page

// Only here is the notebook below the stage. Following a wider window too would move every page
// test to Chromium, since the simulated browser has no scrolling.
const narrow_window = "(max-width: 859px)"

// How far down the page the window's bottom edge is, in pixels.
pub var length_in_use = 0.0

task follow_window {
  loop {
    is_narrow = Window.matches_media(narrow_window)
    await Window.wait_for(if is_narrow { ["resize", "scroll"][..] } else { ["resize"][..] })
    whole = page.rect("html") else panic("a page has a root")

    // A phone can be pulled past the end of the page, which mustn't make it longer.
    @length_in_use = min((F64(Window.size().1) - whole.y).ceil(), whole.height)
  }
}
