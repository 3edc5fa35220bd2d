// A second press in the same spot never sets off or erases more, whatever the first has put there.
import random
import test_tabs { BoundingBox, BrowserTab, css, wait }
import ./player {
  click_at, click_each, drag, draw_rash_walk, draw_walk, finish, log_slot, open_game, ring,
  roll_across, safe_walk, scroll_to_bottom, walk, walk_by, yard,
}

with test_tabs

fn with_ring_and_walk(width: Int, height: Int) -> BrowserTab {
  tab = open_game(width: width, height: height)
  tab.click("Mark")
  drag(tab, (431, 192), (577, 192))
  draw_walk(tab, safe_walk)
  tab
}

fn middle(box: BoundingBox) -> Pixel {
  Pixel { x: box.x + box.width / 2.0, y: box.y + box.height / 2.0 }
}

// Scrolls to the target if need be, and returns the place of its middle in the window.
fn find_middle(tab: BrowserTab, target: Str) -> Pixel {
  tab.hover(target)
  middle(tab.bounding_box(target))
}

// Presses whatever is at this place in the window.
fn press_at(tab: BrowserTab, spot: Pixel, by_finger: Bool) {
  root = css(if tab.count(css("dialog")) > 0 { "dialog" } else { "html" })
  corner = tab.bounding_box(root)
  if by_finger {
    tab.finger_down(root, spot.x - corner.x, spot.y - corner.y)
    tab.finger_up()
  } else {
    tab.point_at(root, spot.x - corner.x, spot.y - corner.y)
    tab.pointer_down()
    tab.pointer_up()
  }
}

fn has_set_off(tab: BrowserTab) -> Bool { tab.count(css("#yard.finished")) > 0 }

test "two taps on Undo take back two stray stops, and one press then sets off" {
  set_time_limit(120s)
  (width, height) = each((390, 844), (360, 800), (412, 915))
  tab = with_ring_and_walk(width, height)
  click_each(tab, [(200, 200), (430, 200)])
  spot = find_middle(tab, "Undo")
  press_at(tab, spot, true)
  wait(700ms)
  press_at(tab, spot, true)
  expect not has_set_off(tab) and walk(tab) == walk_by(safe_walk)

  finish(tab)
  expect tab.count(css(".stamp.earned")) == 4
}

test "a double click on the way to the Walk tool doesn't set off" {
  tab = open_game()
  draw_rash_walk(tab)
  tab.click("Mark")
  click_at(tab, (100, 100))
  tab.double_click("Draw the walk")
  expect tab.is_visible("Set off")
}

test "a slow second click on the way to the Walk tool doesn't set off" {
  set_time_limit(120s)
  tab = with_ring_and_walk(1400, 900)
  tab.click("Mark")
  spot = find_middle(tab, "Draw the walk")
  press_at(tab, spot, false)
  wait(700ms)
  press_at(tab, spot, false)
  expect not has_set_off(tab) and walk(tab) == walk_by(safe_walk)
  expect tab.is_enabled("Set off")
}

test "one press sets off if it's later, elsewhere, by a key or after another press" {
  set_time_limit(120s)
  tab = with_ring_and_walk(1400, 900)
  tab.click("Mark")
  spot = find_middle(tab, "Draw the walk")
  press_at(tab, spot, false)

  // Neither a shaky hand nor a third press gets through, and they don't prolong the wait.
  for shake in [0.0, 20.0] {
    wait(700ms)
    press_at(tab, Pixel { ..spot, x: spot.x + shake }, false)
  }

  expect not has_set_off(tab)
  match each("later", "elsewhere", "key", "another") {
    "later" => {
      wait(601ms)
      press_at(tab, spot, false)
    }
    "elsewhere" => press_at(tab, Pixel { ..spot, x: spot.x - 30.0 }, false)
    "key" => tab.press_in("Set off", "enter")
    else => {
      click_at(tab, (200, 100))
      press_at(tab, spot, false)
    }
  }

  expect has_set_off(tab)
}

test "a second press that begins within two seconds doesn't set off, however long it's held" {
  set_time_limit(120s)
  tab = with_ring_and_walk(1400, 900)
  tab.click("Mark")
  tab.click("Draw the walk")
  wait(1.5s)
  tab.pointer_down()
  wait(1s)
  tab.pointer_up()
  expect tab.is_focused("Set off") and not has_set_off(tab)
}

test "a double tap on a count doesn't set off, though the page scrolls under it" {
  set_time_limit(120s)
  tab = open_game()
  for y in [200, 500, 100] { roll_across(tab, y) }
  draw_walk(tab, safe_walk)

  // At this height, showing the yard puts the button just where the count was.
  tab.resize(360, 600)
  (page, button) = (tab.bounding_box(css("main")), tab.bounding_box("Set off"))
  below_count = page.y + page.height - tab.bounding_box(log_slot(2)).y
  tab.resize(360, (button.y - tab.bounding_box(yard()).y + below_count).to_int_clamped() + 10)
  tab.scroll_by(css("aside h2"), 0.0, 1000.0)
  wait(1s)
  spot = tab.bounding_box(log_slot(2))
  tab.double_click(log_slot(2))
  wait(1s)
  expect tab.is_visible("Set off") and tab.bounding_box("Set off").overlaps(spot)
}

// Each button is pressed as near as can be to where Set off shows in the Walk tool.
test "no button sets off when it's pressed twice within two seconds" {
  set_time_limit(240s)
  (width, height) = each((390, 844), (1400, 900))
  screen = each("Mark", "Adjust", "How to play", "Streets")
  tab = with_ring_and_walk(width, height)
  tab.click("Roll")
  roll_across(tab, 200)
  (address, saved) = (tab.address(), tab.stored(:local, "logbook"))
  within = if screen is "Mark" | "Adjust" { "aside" } else { "dialog" }
  buttons = css("{within} :is(button, summary, [role=option]):not(#{set_off_id})")

  var pressed = 0
  loop {
    // This stop leaves Undo something to do, and puts a warning in the panel.
    tab.store(:local, "logbook", saved)
    tab.visit(address)
    tab.click("Walk")
    click_at(tab, (430, 200))
    if within == "aside" { scroll_to_bottom(tab) }
    danger = middle(tab.bounding_box("Set off"))
    tab.click(screen)
    tab.scroll_by(css(within), 0.0, 2000.0)
    wait(1s)

    box = tab.bounding_boxes(buttons).get(pressed) else break
    spot = Pixel {
      x: danger.x.clamp(box.x + 4.0, box.x + box.width - 4.0),
      y: danger.y.clamp(box.y + 4.0, box.y + box.height - 4.0),
    }

    press_at(tab, spot, width < height)
    wait(1.99s)
    press_at(tab, spot, width < height)
    expect not has_set_off(tab)
    pressed += 1
  }

  expect pressed >= 2
}

test "Undo and Redo stay where they are, whatever they take back or bring back" {
  set_time_limit(240s)
  (width, height) = each((320, 700), (390, 844), (1280, 560))
  tab = open_game("/?street=beagle&house=6", width: width, height: height)
  roll_across(tab, 400)
  var rng = random.new(width)
  for tool in ["Mark", "Walk", "Mark", "Walk"] {
    tab.click(tool)
    for _ in 0..2 { click_at(tab, (rng.below(720), rng.below(600))) }
  }

  for tool in ["Mark", "Walk", "Adjust"] {
    tab.click(tool)
    for button in ["Undo", "Redo"] {
      scroll_to_bottom(tab)
      spot = find_middle(tab, button)
      box = tab.bounding_box(button)
      while tab.is_enabled(button) {
        press_at(tab, spot, width < height)
        expect tab.bounding_box(button) == box
      }
    }
  }
}

test "a double click removes one ring, and not the next one too" {
  tab = open_game("/?street=beagle&house=2")
  tab.click("Mark")
  click_at(tab, (200, 300))
  click_at(tab, (550, 150))
  tab.double_click("Remove ring A")
  expect tab.count(css(".ring")) == 1 and ring(tab) == "translate(550 150) 114"
}

test "a button that erases makes one move, even if it's double clicked or Enter is held on it" {
  set_time_limit(120s)
  tab = open_game("/?street=terrier&house=1")
  tab.click("Mark")
  for x in [100, 350, 600] { click_at(tab, (x, 100)) }
  tab.click("Walk")
  click_at(tab, (100, 500))
  before = tab.stored(:local, "logbook")

  for (tool, button) in [
    ("Mark", "Remove ring A"), ("Mark", "Remove ring B"), ("Mark", "Remove ring C"),
    ("Walk", "Clear"),
  ] {
    tab.click(tool)
    for is_held in [false, true] {
      if is_held {
        tab.focus(button)
        tab.key_down("enter")
        tab.key_repeat("enter")
        tab.key_up("enter")
      } else {
        tab.double_click(button)
      }

      expect tab.stored(:local, "logbook") != before
      tab.click("Undo")
      expect tab.stored(:local, "logbook") == before
    }
  }
}
