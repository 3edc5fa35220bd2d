// A count in the log picks out its line and its badge.
import test_tabs { BrowserTab, css, wait }
import ./player { attributes, drag, ends, finger_drag, log_slot, open_game, roll_across, yard }

with test_tabs

// The first and the last of these get a bark.
const heights: List<Int> = [200, 500, 100]

fn rolled_thrice() -> BrowserTab {
  tab = open_game()
  for y in heights { roll_across(tab, y) }
  tab
}

fn expect_picked(tab: BrowserTab, index: Int) {
  y = heights[index]
  expect ends(tab, ".track.picked") == "0 {y} 720 {y}"
  expect attributes(tab, ".count.picked", ["transform"]) == "translate(747 {y})"
  expect tab.count(css(".track.dimmed")) == 2 and tab.count(css(".count.dimmed")) == 2
  expect tab.count(css(".picked.dimmed")) == 0
}

fn is_none_picked(tab: BrowserTab) -> Bool { tab.count(css(".picked, .dimmed")) == 0 }

test "pointing at a count picks out its line and its badge, until the pointer leaves" {
  set_time_limit(120s)
  tab = rolled_thrice()
  expect is_none_picked(tab)
  for index in [2, 0, 1] {
    tab.hover(log_slot(index))
    expect_picked(tab, index)
  }

  // This slot is empty.
  tab.hover(log_slot(3))
  expect is_none_picked(tab)
}

test "Tab reaches the log once, and the arrows go along it, wherever the pointer was left" {
  set_time_limit(120s)
  tab = rolled_thrice()
  tab.hover(log_slot(2))
  tab.press_in("Copy a link to this yard", "tab")
  expect_picked(tab, 0)
  for (key, index) in [("left", 2), ("up", 1), ("end", 2), ("right", 0), ("down", 1)] {
    tab.press(key)
    expect_picked(tab, index)
  }

  expect tab.name_of(css(":focus")) == "Roll 2: silence. That line is safe."
  tab.press("tab")
  expect tab.is_focused("Roll") and is_none_picked(tab)
}

test "a tap picks out a line and brings it into sight, until the next roll" {
  set_time_limit(120s)
  tab = rolled_thrice()
  tab.resize(360, 600)
  tab.tap(log_slot(2))
  wait(1s)
  expect_picked(tab, 2)
  expect tab.bounding_box(yard()).y > -1.0

  finger_drag(tab, (100, 400), (300, 400))
  wait(2s)
  expect tab.count(css(".track")) == 4 and is_none_picked(tab)
}

test "nothing stays picked in another yard" {
  set_time_limit(120s)
  tab = rolled_thrice()
  tab.click("Streets")
  tab.click("New yard on Beagle Row")
  for y in heights { drag(tab, (100, y), (300, y)) }
  wait(2s)
  tab.click(log_slot(1))
  expect_picked(tab, 1)
  tab.hover(yard())
  tab.back()
  expect tab.is_visible("3 Puppy Lane") and is_none_picked(tab)
}
