// A second press in the same spot never sets off, whatever the first has put there.
import test_tabs { BrowserTab, css, wait }
import ./player { click_each, drag, finish, open_window, walk }

with test_tabs

const safe_walk: List<(Int, Int)> = [(640, 330), (624, 144), (560, 15), (320, 15), (264, 72)]
const safe_stops = "360,576 640,330 624,144 560,15 320,15 264,72"

fn with_ring_and_walk(width: Int, height: Int) -> BrowserTab {
  tab = open_window(width, height)
  tab.click("Mark")
  drag(tab, (431.0, 192.0), (577.0, 192.0))
  tab.click("Walk")
  click_each(tab, safe_walk)
  tab
}

// Scrolls to the target if need be, and returns the place of its middle in the window.
fn middle_of(tab: BrowserTab, target: Str) -> (F64, F64) {
  tab.hover(target)
  box = tab.bounding_box(target)
  (box.x + box.width / 2.0, box.y + box.height / 2.0)
}

// Presses whatever is at this place in the window.
fn press_at(tab: BrowserTab, spot: (F64, F64), by_finger: Bool) {
  root = tab.bounding_box(css("html"))
  if by_finger {
    tab.finger_down(css("html"), spot.0 - root.x, spot.1 - root.y)
    tab.finger_up()
  } else {
    tab.point_at(css("html"), spot.0 - root.x, spot.1 - root.y)
    tab.pointer_down()
    tab.pointer_up()
  }
}

fn has_set_off(tab: BrowserTab) -> Bool { tab.count(css("#yard.finished")) > 0 }

test "two taps on Undo take back two stray stops, and one press then sets off" {
  set_time_limit(120s)
  (width, height) = each((390, 844), (360, 800), (412, 915))
  tab = with_ring_and_walk(width, height)
  click_each(tab, [(200, 200), (430, 200)])
  spot = middle_of(tab, "Undo")
  press_at(tab, spot, true)
  wait(700ms)
  press_at(tab, spot, true)
  expect not has_set_off(tab) and walk(tab) == safe_stops

  finish(tab)
  expect tab.count(css(".stamp.earned")) == 4
}

test "a slow second click on the way to the Walk tool doesn't set off" {
  set_time_limit(120s)
  tab = with_ring_and_walk(1400, 900)
  tab.click("Mark")
  spot = middle_of(tab, "Draw the walk")
  press_at(tab, spot, false)
  wait(700ms)
  press_at(tab, spot, false)
  expect not has_set_off(tab) and walk(tab) == safe_stops
  expect tab.is_enabled("Set off")
}
