// A page that gets too short for where it's scrolled to jumps, and takes the yard or a button from
// under the finger. So however the panel shrinks, the page still reaches the foot of the window.
import browser
import page

// In pixels.
pub var least_page_height = 0.0

task follow_scrolling {
  loop {
    await Window.wait_for(["scroll", "resize"])

    // The window's height is rounded, and a phone can be pulled past the end of the page.
    window_foot = window.scroll_y + F64(Window.size().1 + 1)
    page_height = page.rect("html")?.height else panic("a page has a root")
    @least_page_height = if window.scroll_y > 0.0 { min(window_foot, page_height) } else { 0.0 }
  }
}
