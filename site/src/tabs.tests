// Several tabs share one logbook, and each replaces its visit when another has moved.
import test_tabs { BrowserTab, css, wait }
import ./player {
  attributes, drag, draw_rash_walk, draw_walk, finish, logged_barks, open_game, roll_across,
  safe_walk, start_drag, walk,
}

with test_tabs

// Takes the steps in another tab, which this one doesn't hear of, as if it were frozen.
fn while_frozen(tab: BrowserTab, steps: fn(BrowserTab)) {
  other = open_game(tab.address(), browser: "other")
  other.store(:local, "logbook", tab.stored(:local, "logbook"))
  steps(other)
  tab.store(:local, "logbook", other.stored(:local, "logbook"), is_heard: false)
}

test "a tab that missed the walk can't take it back for a second try" {
  set_time_limit(120s)
  tab = open_game()
  draw_walk(tab, safe_walk)
  while_frozen(tab, other => {
    other.click("Walk")
    other.click("Clear")
    draw_rash_walk(other)
    finish(other)
  })

  button = each("Roll", "Clear", "Undo", "Set off")
  tab.click(button)
  if button == "Roll" { roll_across(tab, 500) }
  expect tab.is_visible("Biscuit got you!")
  tab.reload()
  expect tab.is_visible("Biscuit got you!")
}

test "a tab that missed a change to the walk shows it, and doesn't set off on it unseen" {
  set_time_limit(120s)
  tab = open_game()
  draw_walk(tab, safe_walk)
  while_frozen(tab, other => draw_rash_walk(other))
  tab.click("Set off")
  expect walk(tab).ends_with("200,300 264,72 624,144")
  expect tab.is_enabled("Set off")
}

test "a tab that missed a roll shows it, and doesn't erase it" {
  set_time_limit(120s)
  tab = open_game()
  while_frozen(tab, other => roll_across(other, 200))
  roll_across(tab, 500)
  expect logged_barks(tab) == ["1"]
  roll_across(tab, 500)
  expect logged_barks(tab) == ["1", "0"]
  tab.reload()
  expect logged_barks(tab) == ["1", "0"]
}

test "tabs that play different yards at once each keep their own rolls and dogs" {
  set_time_limit(120s)
  (first, second) = (open_game(), open_game("/?street=beagle&house=6"))
  start_drag(first, (100, 450), (300, 450))
  drag(second, (290, 100), (290, 300))
  first.pointer_up()
  drag(second, (100, 450), (300, 450))
  wait(1.2s)
  expect logged_barks(first) == ["0"] and logged_barks(second) == ["2", "1"]

  first.reload()
  second.reload()
  expect logged_barks(first) == ["0"] and logged_barks(second) == ["2", "1"]

  draw_rash_walk(first)
  finish(first)
  expect attributes(first, ".patch", ["cx", "cy", "r"]) == "431 192 146"
  expect second.count(css(".patch")) == 0 and second.is_visible("6 Beagle Row")
}

// Once a save has failed, a tab won't save over another's logbook, even when there's room again.
test "the page says so for just as long as a reload would lose moves" {
  set_time_limit(120s)
  (tab, other) = (open_game(), open_game("/?street=beagle&house=6"))
  tab.set_storage_full(true)
  roll_across(tab, 400)
  tab.click("Dismiss")
  tab.set_storage_full(false)
  if each(false, true) { roll_across(other, 200) }
  roll_across(tab, 200)

  is_warned = tab.has_text(css("body"), "aren't being saved")
  tab.reload()
  expect is_warned == (logged_barks(tab) != ["0", "1"])
}
