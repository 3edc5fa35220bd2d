import test_tabs { css, open_tab }
import ./player

with test_tabs

test "the first yard shows its address and its mailboxes" {
  tab = open_tab("/")
  expect tab.is_visible("3 Puppy Lane")
  expect tab.count(css(".log li")) == 15 and tab.count(css(".log .spare")) == 5
  expect tab.count(css(".mailbox")) == 2
  expect tab.count(css(".mailbox[transform='translate(624 144)']")) == 1
  expect tab.count(css(".mailbox[transform='translate(264 72)']")) == 1
}

test "sound can be turned off, and stays off" {
  tab = open_tab("/")
  tab.click("Turn sound off")
  tab.reload()
  expect tab.is_visible("Turn sound on")
}

test "the help gives the rules' own numbers, and closes" {
  tab = open_tab("/")
  tab.click("How to play")
  expect tab.has_text(css("dialog"), "within 3 feet") and tab.has_text(css("dialog"), "4 feet wide")
  expect tab.has_text(css("dialog p", showing: "Express"), "its safe route, plus 5 feet")
  expect tab.has_text(css("dialog p", showing: "To shorten a walk"), "Drag a corner to move it")
  expect tab.has_text(css("dialog p", showing: "Straighten"), "within a foot of a straight leg")
  tab.click("Back to the yard")
  expect tab.count(css("dialog")) == 0
}

test "the help gives both facts about the mailboxes, on a desk and on a phone" {
  (width, height) = each((1280, 800), (360, 700))
  tab = open_tab("/")
  tab.resize(width, height)
  tab.click("How to play")

  for fact in [
    "Each mailbox is more than two feet clear of every dog's circle",
    "some dog can reach the straight walk to it from the gate",
  ] {
    box = tab.bounding_box(css("dialog p", showing: fact))
    expect 0.0 <= box.x and box.x + box.width <= F64(width) and box.y + box.height <= F64(height)
  }

  tab.click("Back to the yard")
  expect tab.count(css("dialog")) == 0
}

test "the scale is below the picture, and its labels are that many feet from the left fence" {
  set_time_limit(120s)
  tab = open_tab("/")
  expect tab.texts(css(".scale span"))
    == ["0 ft", "10 ft", "20 ft", "30 ft", "40 ft", "50 ft", "60 ft"]

  for width in [320, 390, 1280] {
    tab.resize(width, 800)
    (grass, picture) = (tab.bounding_box(css(".undergrowth")), tab.bounding_box(player.yard()))
    (ticks, board) = (tab.bounding_box(css(".scale path")), tab.bounding_box(css(".board")))
    expect (ticks.x - grass.x).abs() < 1.0 and (ticks.width - grass.width).abs() < 2.0
    for i, label in tab.bounding_boxes(css(".scale span")) {
      expect (label.x + label.width / 2.0 - grass.x - grass.width * F64(i) / 6.0).abs() < 1.0
      expect label.y > picture.y + picture.height and label.y + label.height < 800.0
      expect board.x < label.x and label.x + label.width < board.x + board.width
    }
  }
}

test "the busiest yard fits a phone, with its tools in sight" {
  tab = player.open_game("/?street=mastiff&house=1")
  tab.resize(360, 700)
  tab.store(:local, "logbook", player.busiest_logbook())
  expect tab.bounding_box("Walk").y < 600.0 and not tab.overflows_horizontally(css("html"))
  tab.click("Walk")
  player.finish(tab)
  expect not tab.overflows_horizontally(css("html"))
}

test "pressing things at random never breaks the page" {
  set_time_limit(120s)
  tab = player.open_game("/?street=mastiff&house=1")
  tab.store(:local, "logbook", player.busiest_logbook())
  tab.run_random_steps(60)
  expect tab.count(css("#yard .carrier")) == 1
}
