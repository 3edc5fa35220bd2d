import test_tabs { css }
import ./player {
  click_at, drag, logged_barks, open_game, press_keys, ring, roll_across, start_drag,
}

with test_tabs

test "a ring is drawn, moved and stretched, and each of those can be undone" {
  tab = open_game()
  tab.click("Mark")
  drag(tab, (200, 300), (300, 300))
  drag(tab, (200, 300), (400, 200))
  drag(tab, (500, 200), (546, 200))
  expect ring(tab) == "translate(400 200) 146" and tab.texts(css(".rings li")) == ["A: 12 ft 2 in"]

  // There's only one dog, so this makes no second ring, and leaves nothing to undo.
  click_at(tab, (50, 550))
  tab.click("Undo")
  expect ring(tab) == "translate(400 200) 100"
  tab.click("Undo")
  expect ring(tab) == "translate(200 300) 100"
  tab.click("Redo")
  expect ring(tab) == "translate(400 200) 100"
  tab.click("Remove ring A")
  expect tab.count(css(".ring")) == 0 and tab.is_disabled("Redo")
}

test "lines say whether they need more rings or fewer, even in the middle of a drag" {
  tab = open_game()
  roll_across(tab, 200)
  roll_across(tab, 500)
  tab.click("Mark the dogs")
  drag(tab, (200, 480), (260, 480))
  expect tab.texts(css(".tag")) == ["+1", "−1"] and tab.is_visible("2 lines don't fit yet.")
  start_drag(tab, (200, 480), (200, 350))
  expect tab.texts(css(".tag")) == ["+1"] and tab.is_visible("1 line doesn't fit yet.")
  tab.pointer_up()
  drag(tab, (200, 350), (200, 260))
  expect tab.count(css(".tag")) == 0 and tab.is_visible("Every line fits.")
  expect logged_barks(tab) == ["1", "0"]
}

test "Escape puts a ring back where it was" {
  tab = open_game()
  tab.click("Mark")
  drag(tab, (200, 300), (300, 300))
  start_drag(tab, (200, 300), (400, 200))
  tab.press("escape")
  tab.pointer_up()
  expect ring(tab) == "translate(200 300) 100"
}

test "removing one ring keeps the other, and the walk says that a dog has none" {
  tab = open_game("/?street=beagle&house=2")
  tab.click("Mark")
  drag(tab, (200, 300), (300, 300))
  click_at(tab, (550, 150))
  expect tab.texts(css(".rings li")) == ["A: 8 ft 4 in", "B: 9 ft 6 in"]
  tab.click("Remove ring B")
  expect ring(tab) == "translate(200 300) 100"
  tab.click("Walk")
  expect tab.is_visible("1 dog has no ring yet. Locating them all earns a stamp.")
}

test "a drag of under 20 inches makes a ring of the street's middle size, and 20 the smallest" {
  (x, rope) = each((219, "A: 11 ft 0 in"), (220, "A: 3 ft 0 in"))
  tab = open_game()
  tab.click("Mark")
  drag(tab, (200, 300), (x, 300))
  expect tab.texts(css(".rings li")) == [rope]
}

test "Enter takes hold of the rim where a drag left the pointer, and the arrows stretch it" {
  tab = open_game()
  tab.click("Mark")
  drag(tab, (240, 300), (360, 300))
  press_keys(tab, "enter right right enter")
  expect ring(tab) == "translate(240 300) 144" and tab.texts(css(".rings li")) == ["A: 12 ft 0 in"]
}
