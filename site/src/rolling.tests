import test_tabs { css, wait }
import ./player {
  attributes, click_at, click_each, drag, ends, logged_barks, open_game, press_keys, roll_across,
  slide, start_drag, touch,
}

with test_tabs

test "a line that grazes the dog's circle gets a bark, and one an inch further off gets none" {
  tab = open_game()
  roll_across(tab, 338)
  expect tab.is_visible("Roll 1: 1 dog barked.") and tab.texts(css(".shout")) == ["Woof!"]
  roll_across(tab, 339)
  expect tab.is_visible("Roll 2: silence. That line is safe.")
  expect logged_barks(tab) == ["1", "0"] and tab.texts(css(".count")) == ["1", "0"]
  expect ends(tab, ".track.barks-1") == "0 338 720 338"
  expect ends(tab, ".track.barks-0") == "0 339 720 339"
  expect tab.attribute(css(".count.barks-1"), "transform") == "translate(747 338)"
}

test "the line that's shown while aiming is the one that's rolled, and is counted when the cart stops" {
  tab = open_game()
  expect tab.has_text(css(".invitation"), "A dog is tied up")
  start_drag(tab, (100, 200), (150, 250))
  expect tab.count(css(".invitation")) == 0
  expect ends(tab, ".aim") == "0 100 500 600"
  tab.pointer_up()
  wait(400ms)
  expect logged_barks(tab).is_empty() and tab.count(css(".cart")) == 1
  wait(1s)
  expect ends(tab, ".track") == "0 100 500 600" and tab.count(css(".cart")) == 0
}

test "a roll that starts before the last one has stopped loses neither count" {
  tab = open_game()
  drag(tab, (100, 200), (300, 200))
  roll_across(tab, 500)
  expect logged_barks(tab) == ["1", "0"]
}

test "two clicks make a line, but a double click doesn't" {
  tab = open_game()
  click_at(tab, (50, 50))
  click_at(tab, (50, 50))
  click_at(tab, (400, 100))
  click_at(tab, (400, 300))
  wait(2s)
  expect ends(tab, ".track") == "400 0 400 600"
}

test "a stray click doesn't bend the next drag" {
  tab = open_game()
  click_at(tab, (50, 50))
  roll_across(tab, 500)
  expect ends(tab, ".track") == "0 500 720 500"
}

test "a line's first click is forgotten when the tool is changed" {
  tab = open_game()
  click_at(tab, (50, 50))
  press_keys(tab, "2 1")
  click_each(tab, [(400, 100), (400, 300)])
  wait(2s)
  expect ends(tab, ".track") == "400 0 400 600" and logged_barks(tab) == ["1"]
}

test "Escape or an interrupted touch costs no roll" {
  tab = open_game()
  start_drag(tab, (100, 200), (300, 200))
  tab.press("escape")
  tab.pointer_up()
  touch(tab, (100, 200))
  slide(tab, (300, 200))
  tab.cancel_touch()
  wait(2s)
  expect logged_barks(tab).is_empty() and tab.count(css(".aim")) == 0
}

test "a cart that's worn out rolls no more" {
  set_time_limit(120s)
  tab = open_game()
  for _ in 0..16 { drag(tab, (100, 200), (300, 200)) }
  wait(2s)
  expect tab.is_visible("15 of 15 rolls") and logged_barks(tab).size == 15
}

test "the panel says that the cart is worn out, and a drag then shows no line and no first point" {
  set_time_limit(120s)
  tab = open_game()
  for _ in 0..15 { drag(tab, (100, 500), (300, 500)) }
  expect tab.is_visible("The cart's wheels have come off.")
  start_drag(tab, (100, 200), (300, 200))
  expect tab.count(css(".aim, .pivot")) == 0
}

test "a drag from sidewalk to sidewalk rolls the line that was drawn, and a reload keeps it" {
  tab = open_game()
  drag(tab, (-24, 424), (424, -24))
  drag(tab, (-24, 76), (744, 460))
  wait(2s)
  for is_reloaded in [false, true] {
    if is_reloaded { tab.reload() }
    expect logged_barks(tab) == ["0", "1"]
    expect ends(tab, ".track.barks-0") == "0 400 400 0"
    expect ends(tab, ".track.barks-1") == "0 88 720 448"
  }
}

test "a line goes through a click on the sidewalk" {
  tab = open_game()
  click_at(tab, (-40, 100))
  expect attributes(tab, ".pivot", ["cx", "cy"]) == "-40 100"
  click_at(tab, (100, 240))
  wait(2s)
  expect ends(tab, ".track") == "0 140 460 600" and logged_barks(tab) == ["0"]
}

test "a drag that ends on the sidewalk shows the line that was drawn, and rolls it" {
  tab = open_game()
  start_drag(tab, (100, 240), (484, 624))
  expect ends(tab, ".aim") == "0 140 460 600"
  tab.pointer_up()
  wait(2s)
  expect ends(tab, ".track") == "0 140 460 600" and logged_barks(tab) == ["0"]
}

test "a drag down one sidewalk rolls along its fence" {
  tab = open_game()
  drag(tab, (-24, 100), (-10, 400))
  wait(2s)
  expect ends(tab, ".track") == "0 0 0 600" and logged_barks(tab) == ["0"]
}

test "a drag that passes outside a corner shows no line, and costs no roll" {
  tab = open_game()

  // Nor does it finish a line that a click began, or begin one for the next click to finish.
  if each(false, true) { click_at(tab, (300, 300)) }
  start_drag(tab, (-44, 30), (30, -44))
  expect tab.count(css(".aim")) == 0
  tab.pointer_up()
  expect tab.count(css(".wake")) == 0 and tab.count(css(".pivot")) == 0
  wait(2s)
  expect tab.is_visible("0 of 15 rolls")
}
