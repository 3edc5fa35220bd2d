// The Walk tool's Adjust mode. These are all at 41 Terrier Terrace.
import test_tabs { BrowserTab, css }
import ./player {
  adjusting, attributes, click_at, drag, ends, finger_drag, finish, handles, open_with_walk,
  point_to, press_keys, short_walk, shown_length, start_drag, straight_walk, terrace, touch, walk,
}

with test_tabs

// The straight walk and the short one both end like this.
const round = "120,480 216,216 48,168"

fn mode(tab: BrowserTab) -> List<Text> { tab.texts(css(".modes [aria-pressed=true]")) }

test "a corner is added, moved and removed, and each of those is saved and is one step" {
  set_time_limit(120s)
  tab = adjusting(straight_walk)
  expect handles(tab).is_empty()
  drag(tab, (240, 528), (216, 576))
  expect walk(tab) == "360,576 216,576 {round}" and shown_length(tab) == "61 ft 4 in"
  drag(tab, (220, 580), (244, 568))
  expect handles(tab) == ["240 564"] and shown_length(tab) == "60 ft 3 in"

  saved = tab.stored(:local, "logbook")
  click_at(tab, (216, 216))
  expect walk(tab) == "360,576 240,564 {round}" and tab.stored(:local, "logbook") == saved
  click_at(tab, (240, 564))
  expect handles(tab).is_empty() and shown_length(tab) == "59 ft 6 in"
  expect tab.stored(:local, "logbook") != saved

  tab.click("Undo")
  expect handles(tab) == ["240 564"]
  tab.click("Undo")
  expect handles(tab) == ["216 576"]
  tab.click("Redo")
  tab.reload()
  tab.click("Walk")
  expect walk(tab) == "360,576 240,564 {round}"
  finish(tab)
  expect tab.texts(css(".stamp.earned")) == ["Walked unbitten", "Express"]
}

test "a click removes the later of two corners, and a mailbox that's passed stays waiting" {
  set_time_limit(120s)
  tab = adjusting([(140, 576), (140, 300)])
  expect handles(tab) == ["140 576", "140 480", "140 480", "140 300"]
  click_at(tab, (140, 480))
  expect walk(tab) == "360,576 140,576 140,480 120,480 140,300"
  expect shown_length(tab) == "43 ft 1 in"
  drag(tab, (140, 300), (226, 216))
  expect shown_length(tab) == "51 ft 8 in" and tab.is_visible("2 mailboxes to go.")
}

test "the walk, its length and its red stretches follow a drag, until Escape cancels it" {
  set_time_limit(120s)
  tab = open_with_walk(terrace, short_walk)
  tab.click("Mark")
  drag(tab, (279, 454), (368, 454))
  tab.click("Walk")
  tab.click("Adjust")
  saved = tab.stored(:local, "logbook")

  // The corner doesn't vanish while the press could still be a click.
  start_drag(tab, (216, 576), (218, 576))
  expect handles(tab) == ["216 576"] and tab.count(css(".risky")) == 0
  point_to(tab, (195, 500))
  expect walk(tab) == "360,576 195,500 {round}" and shown_length(tab) == "59 ft 8 in"
  expect attributes(tab, ".corner.held", ["cx", "cy"]) == "195 500"
  expect ends(tab, ".risky") == "360 576 195 500"

  tab.press("escape")
  tab.pointer_up()
  expect handles(tab) == ["216 576"] and shown_length(tab) == "61 ft 4 in"
  expect tab.count(css(".risky")) == 0 and tab.stored(:local, "logbook") == saved
}

test "a corner is dragged to the fence, and from the sidewalk by as much as the drag" {
  set_time_limit(120s)
  tab = adjusting(short_walk)
  drag(tab, (216, 576), (216, 640))
  drag(tab, (216, 600), (216, 630))
  click_at(tab, (216, 630))
  expect handles(tab) == ["216 600"]
  drag(tab, (216, 615), (200, 575))
  expect handles(tab) == ["200 560"]
}

test "a finger bends a leg and removes a corner, and an interrupted touch does nothing" {
  set_time_limit(120s)
  tab = adjusting(straight_walk)
  finger_drag(tab, (240, 528), (216, 576))
  touch(tab, (216, 576))
  tab.cancel_touch()
  expect walk(tab) == "360,576 216,576 {round}"
  touch(tab, (210, 570))
  tab.finger_up()
  expect walk(tab) == "360,576 {round}"
}

// The cursor starts at (360, 300), and each arrow moves it by a foot.
test "Enter takes hold of a leg or a corner and lets go, and removes a corner that hasn't moved" {
  set_time_limit(120s)
  tab = open_with_walk(terrace, [])
  press_keys(tab, "enter down down down")
  tab.press_in("Adjust", "enter")
  press_keys(tab, "enter right right right")
  expect walk(tab) == "360,576 396,336 360,300"
  press_keys(tab, "escape")
  expect walk(tab) == "360,576 360,300"

  // There's nothing here to take hold of, so the next Enter takes the leg.
  press_keys(tab, "enter left left enter right right enter")
  expect walk(tab) == "360,576 396,336 360,300"
  press_keys(tab, "up enter shift+right right enter")
  expect walk(tab) == "360,576 410,336 360,300"
  press_keys(tab, "enter")
  expect handles(tab) == ["410 336", "360 300"]
  press_keys(tab, "enter")
  expect walk(tab) == "360,576 360,300"
}

test "the Walk tool starts in Draw, which has no handles and adds to the walk" {
  set_time_limit(120s)
  tab = open_with_walk(terrace, [])
  expect mode(tab) == ["Draw"]
  tab.click("Adjust")
  click_at(tab, (216, 576))
  expect walk(tab) == "360,576" and tab.has_text(css(".advice"), "no walk to adjust")

  tab.click("Draw")
  click_at(tab, (216, 576))
  expect walk(tab) == "360,576 216,576" and handles(tab).is_empty()
  tab.click("Adjust")
  tab.press("3")
  expect mode(tab) == ["Adjust"] and handles(tab) == ["216 576"]
  tab.click("Mark")
  expect handles(tab).is_empty()
  tab.click("Walk")
  expect mode(tab) == ["Draw"]
}

test "the Walk tool is back in Draw after a reload, and in another yard" {
  tab = adjusting([])
  expect mode(tab) == ["Adjust"]
  if each(false, true) {
    tab.reload()
  } else {
    tab.click("Streets")
    tab.click(css("dialog li:first-child button"))
    expect not tab.is_visible("41 Terrier Terrace")
  }

  tab.click("Walk")
  expect mode(tab) == ["Draw"]
}

test "nothing can be adjusted after setting off" {
  set_time_limit(120s)
  tab = adjusting(short_walk)
  finish(tab)
  saved = tab.stored(:local, "logbook")
  drag(tab, (216, 576), (240, 564))
  drag(tab, (170, 350), (100, 350))
  click_at(tab, (216, 576))
  press_keys(tab, "enter up enter ctrl+z")
  expect walk(tab) == "360,576 216,576 {round}" and handles(tab).is_empty()
  expect tab.stored(:local, "logbook") == saved
}

test "a corner that another tab removes in the middle of a drag isn't brought back" {
  set_time_limit(120s)
  (tab, other) = (adjusting([(500, 500), (600, 300)]), adjusting([]))
  start_drag(tab, (600, 300), (650, 250))
  click_at(other, (600, 300))
  tab.pointer_up()
  expect walk(tab) == "360,576 500,500" and walk(other) == "360,576 500,500"
}
