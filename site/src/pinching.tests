// A second finger calls off the drag, and a pinch changes nothing in the game.
import test_tabs { BrowserTab, css, wait }
import ./player { click_each, ends, open_window, safe_walk, walk, yard }

with test_tabs

fn pinch(tab: BrowserTab, x: F64, y: F64, first_to_lift: Int) {
  tab.finger_down(yard(), x, y)
  tab.finger_down(yard(), x + 60.0, y + 40.0, finger: 2)
  tab.finger_move(yard(), x - 90.0, y - 60.0)
  tab.finger_move(yard(), x + 75.0, y + 100.0, finger: 2)
  tab.finger_up(finger: first_to_lift)
  tab.finger_up(finger: 3 - first_to_lift)
}

fn swipe_across(tab: BrowserTab, y: F64) {
  tab.finger_down(yard(), 100.0, y)
  tab.finger_move(yard(), 400.0, y)
  tab.finger_up()
}

test "a pinch spends no roll, and one finger can then roll" {
  set_time_limit(120s)
  tab = open_window(390, 844)
  pinch(tab, 330.0, 280.0, each(1, 2))
  expect tab.is_visible("0 of 15 rolls")
  swipe_across(tab, 550.0)
  wait(1.2s)
  expect ends(tab, ".track") == "0 550 720 550"
}

test "a pinch leaves no ring and no stop, and moves no corner" {
  set_time_limit(120s)
  first_to_lift = each(1, 2)
  tab = open_window(390, 844)
  for tool in ["Mark", "Walk"] {
    tab.click(tool)
    pinch(tab, 330.0, 280.0, first_to_lift)
    expect tab.count(css(".ring")) == 0 and walk(tab) == "360,576"
  }

  click_each(tab, safe_walk)
  tab.click("Adjust")
  pinch(tab, 640.0, 330.0, first_to_lift)
  expect walk(tab) == "360,576 640,330 624,144 560,15 320,15 264,72"
}
