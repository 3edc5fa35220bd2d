import test_tabs { BrowserTab, css, wait }
import ./player {
  click_at, drag, draw_walk, ends, finish, open_game, open_with_walk, point_to, safe_walk,
  shown_length, start_drag, terrace, walk, walk_by, yard,
}
import ./picture/frame
import ./rules/geometry { Point }
import ./rules/samples { point }
import ./rules/sketch { target_of }

with test_tabs

test "clicks lay a walk from the gate, which stops at the mailboxes that it comes near" {
  tab = open_game()
  tab.click("Walk")
  expect tab.is_visible("2 mailboxes to go.")
  click_at(tab, (680, 400))
  click_at(tab, (630, 130))
  expect walk(tab) == "360,576 680,400 624,144" and tab.is_visible("1 mailbox to go.")
  expect tab.attribute(css(".mailbox.is-on_walk"), "transform") == "translate(624 144)"

  tab.click("Clear")
  expect walk(tab) == "360,576"
  tab.click("Undo")
  tab.click("Undo")
  expect walk(tab) == "360,576 680,400"
}

test "a click on the box of a mailbox counts, though it stands above its stone" {
  tab = open_game()
  tab.click("Walk")
  click_at(tab, (100, 40))
  click_at(tab, (264, 40))
  expect walk(tab) == "360,576 100,40 264,72"
}

fn rounded(x: F64, y: F64) -> Point {
  point(x.round().to_int_clamped(0, 720), y.round().to_int_clamped(0, 600))
}

// The top left and bottom right corners of each match, in the yard's inches.
fn extents(tab: BrowserTab, selector: Str) -> List<(Point, Point)> {
  picture = tab.bounding_box(yard())
  (scale, sidewalk) = (F64(frame.width) / picture.width, F64(frame.sidewalk))
  tab.bounding_boxes(css(selector)).map(box => {
    (x, y) = ((box.x - picture.x) * scale - sidewalk, (box.y - picture.y) * scale - sidewalk)
    (rounded(x, y), rounded(x + box.width * scale, y + box.height * scale))
  })
}

test "a click on a mailbox's flag counts, and so does one on top of its box on a phone" {
  (width, part) = each((1280, ".flag"), (390, ".box"))
  tab = open_game()
  tab.resize(width, 800)
  tab.click("Walk")
  (top_left, bottom_right) = extents(tab, ".mailbox {part}")[1]
  click_at(tab, ((top_left.x + bottom_right.x) / 2, top_left.y + 3))
  expect walk(tab) == "360,576 264,72"
}

test "all of a mailbox's drawing means the mailbox, at any size of window" {
  mailboxes = [point(624, 144), point(264, 72)]
  tab = open_game()
  for width in [320, 390, 560, 768, 1280, 2560] {
    tab.resize(width, 900)
    drawings = extents(tab, ".mailbox .upright")
    expect drawings.map(corners => target_of(corners.0, mailboxes)) == mailboxes
    expect drawings.map(corners => target_of(corners.1, mailboxes)) == mailboxes
  }
}

test "a drag lays a winding walk, and is undone as one step" {
  tab = open_game()
  tab.click("Walk")
  start_drag(tab, (360, 576), (200, 500))
  point_to(tab, (100, 300))
  tab.pointer_up()
  expect walk(tab) == "360,576 200,500 100,300"
  tab.click("Undo")
  expect walk(tab) == "360,576"
}

test "a drag through the safe walk's corners draws that walk, and stops at both mailboxes" {
  tab = open_with_walk("/", [])
  start_drag(tab, safe_walk[0], safe_walk[1])
  for corner in safe_walk[2..] { point_to(tab, corner) }
  tab.pointer_up()
  expect walk(tab) == walk_by(safe_walk) and tab.is_enabled("Set off")
}

test "the leg that crosses one of the player's own rings is picked out" {
  tab = open_game()
  tab.click("Mark")
  drag(tab, (200, 300), (300, 300))
  tab.click("Draw the walk")
  click_at(tab, (360, 300))
  expect not tab.is_visible("The red stretch goes through one of your rings.")
  click_at(tab, (50, 300))
  expect tab.is_visible("The red stretch goes through one of your rings.")
  expect ends(tab, ".risky") == "360 300 50 300"
}

test "a corner of the safe route that's just above a mailbox stays where it's clicked" {
  set_time_limit(120s)
  tab = open_game("/?street=puppy&house=740")
  tab.resize(each(1280, 390), 800)
  draw_walk(tab, [(504, 240), (504, 96), (240, 96), (240, 144)])
  expect walk(tab) == "360,576 504,240 504,96 240,96 240,144"
  finish(tab)
  expect tab.is_visible("The mail got through!")
}

test "a line that the cart found safe is safe to walk, though it passes a mailbox" {
  tab = open_game()
  drag(tab, (360, 576), (228, 0))
  wait(1.2s)
  expect tab.is_visible("Roll 1: silence. That line is safe.")

  draw_walk(tab, [(228, 0), (560, 15), (624, 144)])
  finish(tab)
  expect tab.texts(css(".report h3")) == ["The mail got through!"]
}

test "a ring that is started on a mailbox stays where it was clicked" {
  tab = open_game()
  tab.click("Mark")
  click_at(tab, (264, 40))
  expect tab.attribute(css(".ring"), "transform") == "translate(264 40)"
}

test "the length counts the steps aside to a mailbox" {
  tab = open_with_walk(terrace, [(140, 576), (140, 300)])
  expect walk(tab) == "360,576 140,576 140,480 120,480 140,480 140,300"
  expect shown_length(tab) == "44 ft 8 in"
}

test "the length keeps up with a drag, and goes back if that's canceled or undone" {
  tab = open_with_walk(terrace, [])
  expect shown_length(tab) == "0 in"
  start_drag(tab, (360, 500), (360, 400))
  expect shown_length(tab) == "14 ft 8 in"
  point_to(tab, (390, 360))
  expect shown_length(tab) == "18 ft 10 in"
  tab.press("escape")
  tab.pointer_up()
  expect shown_length(tab) == "0 in"

  click_at(tab, (216, 576))
  expect shown_length(tab) == "12 ft 0 in"
  tab.click("Undo")
  expect shown_length(tab) == "0 in"
}
