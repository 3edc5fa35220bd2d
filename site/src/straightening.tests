// Adjust's Straighten button. These are all at 41 Terrier Terrace.
import test_tabs { BrowserTab, css }
import ./player {
  Inches, adjusting, click_each, drag, finish, handles, open_with_walk, point_to, short_walk,
  shown_length, start_drag, straight_walk, terrace, walk, walk_by,
}

with test_tabs

const wobbly_walk: List<Inches> = [
  (312, 576), (264, 570), (216, 576), (170, 524), (120, 480), (174, 348), (216, 216), (132, 198),
  (48, 168),
]

fn expect_walk(tab: BrowserTab, stops: [Inches], length: Str) {
  expect walk(tab) == walk_by(stops) and shown_length(tab) == length
}

test "the length and the handles follow a press, and the saved walk earns Express" {
  set_time_limit(120s)
  tab = adjusting(wobbly_walk)
  expect_walk(tab, wobbly_walk, "61 ft 5 in")
  expect handles(tab).size == 6
  tab.click("Straighten")
  expect_walk(tab, short_walk, "61 ft 4 in")
  expect handles(tab) == ["216 576"]

  tab.reload()
  tab.click("Walk")
  expect_walk(tab, short_walk, "61 ft 4 in")
  finish(tab)
  expect tab.texts(css(".stamp.earned")) == ["Walked unbitten", "Express"]
  expect not tab.is_visible("Straighten")
}

test "a press is one step for Undo, and one that drops nothing is none" {
  set_time_limit(120s)
  tab = adjusting(wobbly_walk)
  tab.click("Straighten")
  tab.click("Straighten")
  tab.click("Undo")
  expect_walk(tab, wobbly_walk, "61 ft 5 in")
  tab.click("Redo")
  expect_walk(tab, short_walk, "61 ft 4 in")

  // Nor does it lose a step that could be redone.
  tab.click("Clear")
  tab.click("Undo")
  tab.click("Straighten")
  expect not tab.is_disabled("Redo")
}

fn expect_press(clicks: [Inches], length_before: Str, stops: [Inches], length: Str) {
  tab = adjusting(clicks)
  expect shown_length(tab) == length_before
  tab.click("Straighten")
  expect_walk(tab, stops, length)
}

test "a stop that's exactly a foot from the leg is dropped" {
  set_time_limit(120s)
  expect_press([(372, 476), (360, 376)], "16 ft 10 in", [(360, 376)], "16 ft 8 in")
}

test "a stop that's an inch further stays" {
  set_time_limit(120s)
  expect_press([(373, 476), (360, 376)], "16 ft 10 in", [(373, 476), (360, 376)], "16 ft 10 in")
}

test "the walk goes to the latest stop that it can, past one that it can't" {
  set_time_limit(120s)
  expect_press([(372, 500), (348, 440), (360, 300)], "23 ft 7 in", [(360, 300)], "23 ft 0 in")
}

test "a walk that goes out and partly back keeps its turn" {
  set_time_limit(120s)
  expect_press([(360, 300), (360, 400)], "31 ft 4 in", [(360, 300), (360, 400)], "31 ft 4 in")
}

test "a curve is straightened from the gate onward" {
  set_time_limit(120s)
  curve = [(360, 476), (372, 376), (408, 276), (468, 176)]
  expect_press(curve, "35 ft 4 in", [(372, 376), (468, 176)], "35 ft 2 in")
}

test "a ring keeps the walk from being straightened into it, and a hidden dog doesn't" {
  set_time_limit(120s)
  tab = open_with_walk(terrace, [(252, 544), (120, 480), (216, 216), (48, 168)])
  tab.click("Mark")
  drag(tab, (279, 454), (368, 454))
  tab.click("Walk")
  tab.click("Adjust")
  saved = tab.stored(:local, "logbook")
  tab.click("Straighten")
  expect_walk(tab, [(252, 544), (120, 480), (216, 216), (48, 168)], "59 ft 8 in")
  expect tab.stored(:local, "logbook") == saved

  // The latest step is still the ring.
  tab.click("Undo")
  tab.click("Straighten")
  expect_walk(tab, straight_walk, "59 ft 6 in")
  finish(tab)
  expect tab.count(css(".stamp.earned")) == 0
  expect tab.texts(css(".report h3")) == ["Biscuit got you!"]
}

test "Straighten shows only in Adjust, and can't be pressed with no walk" {
  tab = open_with_walk(terrace, [])
  expect not tab.is_visible("Straighten")
  tab.click("Adjust")
  expect tab.is_visible("Straighten") and tab.is_disabled("Straighten")
  for tool in ["Roll", "Mark", "Walk"] {
    tab.click(tool)
    expect not tab.is_visible("Straighten")
  }
}

test "a mailbox that's within a foot of a straight leg stays on the walk" {
  set_time_limit(120s)
  tab = adjusting([(126, 576), (126, 300)])
  expect walk(tab) == "360,576 126,576 126,480 120,480 126,480 126,300"
  tab.click("Straighten")
  expect walk(tab) == "360,576 126,576 120,480 126,300" and tab.is_visible("2 mailboxes to go.")
}

test "the short way, dragged, is left with one handle" {
  set_time_limit(120s)
  tab = open_with_walk(terrace, [])
  corners = [(360, 576)] + short_walk
  start_drag(tab, corners[0], corners[0])
  for i in 1..corners.size {
    ((x, y), (to_x, to_y)) = (corners[i - 1], corners[i])
    for step in 1..=10 {
      point_to(tab, (x + (to_x - x) * step / 10, y + (to_y - y) * step / 10))
    }
  }

  tab.pointer_up()
  tab.click("Adjust")
  expect handles(tab).size > 20
  tab.click("Straighten")
  expect handles(tab).size == 1 and tab.is_visible("It reaches every mailbox.")
}

test "Tab reaches Straighten, and each press of a key goes along the walk once" {
  set_time_limit(120s)
  tab = adjusting([(374, 476), (368, 376), (360, 276)])
  tab.focus("Clear")
  tab.press("tab")
  expect tab.is_focused("Straighten")
  tab.key_down("enter")
  tab.key_repeat("enter")
  tab.key_up("enter")
  expect handles(tab) == ["368 376", "360 276"] and tab.is_focused("Straighten")
  tab.press("space")
  expect handles(tab) == ["360 276"]
}

test "Straighten fits in the panel on a phone and on a desk, and takes a tap" {
  set_time_limit(120s)
  tab = adjusting(wobbly_walk)
  for width in [1280, 390, 360, 320] {
    tab.resize(width, 800)
    (panel, button) = (tab.bounding_box(css("aside")), tab.bounding_box("Straighten"))
    expect panel.x < button.x and button.x + button.width < panel.x + panel.width
    expect not tab.overflows_horizontally(css("html, .advice button"))
  }

  tab.tap("Straighten")
  expect_walk(tab, short_walk, "61 ft 4 in")
}

test "a press straightens the stops that another tab has added too" {
  set_time_limit(120s)
  (tab, other) = (adjusting(wobbly_walk[..3]), open_with_walk(terrace, []))
  click_each(other, wobbly_walk[3..])
  tab.click("Straighten")
  expect_walk(tab, short_walk, "61 ft 4 in")
  expect_walk(other, short_walk, "61 ft 4 in")
}
