import test_tabs { css }
import ./player { drag, draw_rash_walk, logged_barks, open_game, roll_across }

with test_tabs

test "rolls and rings are still there after a reload" {
  tab = open_game()
  roll_across(tab, 200.0)
  tab.click("Mark")
  drag(tab, (200.0, 300.0), (300.0, 300.0))
  drag(tab, (300.0, 300.0), (350.0, 300.0))
  tab.click("Undo")
  tab.reload()
  expect logged_barks(tab) == ["1"] and tab.attribute(css(".ring .rim"), "r") == "100"
}

test "a reload in the middle of a walk is no escape from the dog" {
  tab = open_game()
  draw_rash_walk(tab)
  tab.click("Set off")
  tab.reload()
  expect tab.is_visible("Biscuit got you!")
}

test "two tabs in one yard share its rolls" {
  set_time_limit(120s)
  (first, second) = (open_game(), open_game())
  drag(first, (100.0, 200.0), (300.0, 200.0))
  roll_across(second, 500.0)
  roll_across(first, 100.0)
  expect logged_barks(first) == ["1", "0", "1"] and logged_barks(second) == ["1", "0", "1"]
}

test "the game goes on if the browser can't save, or has saved nonsense" {
  tab = open_game()
  tab.store(:local, "logbook", `{"entries": 7}`)
  tab.reload()
  tab.set_storage_full(true)
  roll_across(tab, 200.0)
  roll_across(tab, 400.0)
  expect logged_barks(tab) == ["1", "0"]
}
