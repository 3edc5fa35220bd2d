import test_tabs { BrowserTab, css, wait }
import ./player {
  attributes, click_at, drag, ends, logged_barks, open_game, point_to, start_drag, yard,
}

with test_tabs

fn press_times(tab: BrowserTab, key: Str, times: Int) {
  for _ in 0..times { tab.press_in(yard(), key) }
}

test "each tool can be used without a pointer" {
  tab = open_game()
  tab.press_in(yard(), "enter")
  press_times(tab, "left", 3)
  expect attributes(tab, ".cursor", ["transform"]) == "translate(324 300)"
  tab.press("enter")
  wait(2s)
  expect ends(tab, ".track") == "720 300 0 300" and logged_barks(tab) == ["1"]

  tab.press("2")
  tab.press("space")
  press_times(tab, "down", 5)
  tab.press("shift+up")
  tab.press("space")
  expect tab.texts(css(".rings li")) == ["A: 4 ft 10 in"]

  tab.press("3")
  tab.press("right")
  tab.press("enter")
  tab.press("ctrl+z")
  expect attributes(tab, ".swath", ["points"]) == "360,576"
  tab.press("ctrl+shift+z")
  expect attributes(tab, ".swath", ["points"]) == "360,576 336,358"
}

test "undoing the ring that's being dragged ends the drag" {
  tab = open_game()
  tab.press("2")
  drag(tab, (200, 300), (300, 300))
  start_drag(tab, (200, 300), (400, 200))
  tab.press("ctrl+z")
  tab.pointer_up()
  expect tab.count(css(".ring")) == 0
}

test "a ring that's left half drawn is dropped when the focus leaves the yard" {
  tab = open_game()
  tab.press("2")
  tab.press_in(yard(), "enter")
  expect tab.count(css(".ring")) == 1
  tab.focus("Streets")
  expect tab.count(css(".ring")) == 0
}

// This mailbox is at (216, 264), and a dog reaches the grass behind its box.
test "Enter on the box of a mailbox stops at the mailbox, and not behind it" {
  tab = open_game("/?street=beagle&house=59")
  tab.press("3")
  press_times(tab, "left", 12)
  press_times(tab, "up", 6)
  expect attributes(tab, ".cursor", ["transform"]) == "translate(216 228)"
  tab.press("enter")
  expect attributes(tab, ".swath", ["points"]) == "360,576 216,264"
}

// The cursor starts at (360, 300), and these strokes take it over a mailbox at (432, 336).
test "the keys make the same moves as a pointer, with every tool, on and around a mailbox" {
  set_time_limit(120s)
  tool = each("Roll", "Mark", "Walk")
  by_keys = open_game("/?street=terrier&house=1", browser: "keys")
  by_pointer = open_game("/?street=terrier&house=1", browser: "pointer")
  for tab in [by_keys, by_pointer] { tab.click(tool) }

  var from = (360, 300)
  for (right, down) in [(5, 0), (3, 0), (-2, 1), (0, 3)] {
    by_keys.press_in(yard(), "enter")
    press_times(by_keys, if right < 0 { "left" } else { "right" }, right.abs())
    press_times(by_keys, "down", down)
    by_keys.press("enter")

    to = (from.0 + 12 * right, from.1 + 12 * down)
    drag(by_pointer, from, to)
    from = to

    expect by_keys.stored(:local, "logbook") is not none
    expect by_keys.stored(:local, "logbook") == by_pointer.stored(:local, "logbook")
  }
}

test "the keys begin a line at the fence, when the pointer was left on the sidewalk" {
  tab = open_game()
  point_to(tab, (-30, 100))
  tab.press_in(yard(), "enter")
  expect attributes(tab, ".cursor", ["transform"]) == "translate(0 100)"
  press_times(tab, "right", 3)
  press_times(tab, "down", 3)
  expect ends(tab, ".aim") == "0 100 500 600"
}

test "Enter rolls the line that shows, when it's aimed by a pointer on the sidewalk" {
  tab = open_game()
  click_at(tab, (100, 240))
  point_to(tab, (484, 624))
  shown = ends(tab, ".aim")
  tab.press("enter")
  wait(2s)
  expect ends(tab, ".track") == shown
}
