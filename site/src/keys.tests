import test_tabs { BrowserTab, css, wait }
import ./player {
  attributes, click_at, drag, ends, logged_barks, open_game, point_to, press_keys, start_drag, walk,
}

with test_tabs

test "each tool can be used without a pointer" {
  tab = open_game()
  press_keys(tab, "enter left left left")
  expect attributes(tab, ".cursor", ["transform"]) == "translate(324 300)"
  tab.press("enter")
  wait(2s)
  expect ends(tab, ".track") == "720 300 0 300" and logged_barks(tab) == ["1"]

  tab.press("2")
  tab.press("space")
  press_keys(tab, "down ".repeat(5))
  tab.press("shift+up")
  tab.press("space")
  expect tab.texts(css(".rings li")) == ["A: 4 ft 10 in"]

  tab.press("3")
  tab.press("right")
  tab.press("enter")
  tab.press("ctrl+z")
  expect walk(tab) == "360,576"
  tab.press("ctrl+shift+z")
  expect walk(tab) == "360,576 336,358"
}

test "undoing the ring that's being dragged ends the drag" {
  tab = open_game()
  tab.press("2")
  drag(tab, (200, 300), (300, 300))
  start_drag(tab, (200, 300), (400, 200))
  tab.press("ctrl+z")
  tab.pointer_up()
  expect tab.count(css(".ring")) == 0
}

test "a ring that's left half drawn is dropped when the focus leaves the yard" {
  tab = open_game()
  tab.press("2")
  press_keys(tab, "enter")
  expect tab.count(css(".ring")) == 1
  tab.focus("Streets")
  expect tab.count(css(".ring")) == 0
}

// This mailbox is at (216, 264), and a dog reaches the grass behind its box.
test "Enter on the box of a mailbox stops at the mailbox, and not behind it" {
  tab = open_game("/?street=beagle&house=59")
  tab.press("3")
  press_keys(tab, "left ".repeat(12) + "up ".repeat(6))
  expect attributes(tab, ".cursor", ["transform"]) == "translate(216 228)"
  tab.press("enter")
  expect walk(tab) == "360,576 216,264"
}

// The cursor starts at (360, 300), and these strokes take it over a mailbox at (432, 336).
test "the keys make the same moves as a pointer, with every tool, on and around a mailbox" {
  set_time_limit(120s)
  tool = each("Roll", "Mark", "Walk")
  by_keys = open_game("/?street=terrier&house=1", browser: "keys")
  by_pointer = open_game("/?street=terrier&house=1", browser: "pointer")
  for tab in [by_keys, by_pointer] { tab.click(tool) }

  var from = (360, 300)
  for (right, down) in [(5, 0), (3, 0), (-2, 1), (0, 3)] {
    across = if right < 0 { "left " } else { "right " }
    press_keys(by_keys, "enter {across.repeat(right.abs())}{"down ".repeat(down)}enter")

    to = (from.0 + 12 * right, from.1 + 12 * down)
    drag(by_pointer, from, to)
    from = to

    expect by_keys.stored(:local, "logbook") is not none
    expect by_keys.stored(:local, "logbook") == by_pointer.stored(:local, "logbook")
  }
}

test "the cursor stops at the fence, and one press brings it a foot back" {
  set_time_limit(120s)
  tab = open_game()
  press_keys(tab, "left ".repeat(35))
  expect attributes(tab, ".cursor", ["transform"]) == "translate(0 300)"
  press_keys(tab, "right")
  expect attributes(tab, ".cursor", ["transform"]) == "translate(12 300)"
}

test "the keys begin a line at the fence, when the pointer was left on the sidewalk" {
  tab = open_game()
  point_to(tab, (-30, 100))
  press_keys(tab, "enter")
  expect attributes(tab, ".cursor", ["transform"]) == "translate(0 100)"
  press_keys(tab, "right right right down down down")
  expect ends(tab, ".aim") == "0 100 500 600"
}

test "Enter rolls the line that shows, when it's aimed by a pointer on the sidewalk" {
  tab = open_game()
  click_at(tab, (100, 240))
  point_to(tab, (484, 624))
  shown = ends(tab, ".aim")
  tab.press("enter")
  wait(2s)
  expect ends(tab, ".track") == shown
}
