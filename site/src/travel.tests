import test_tabs { css, wait }
import ./player {
  busiest_logbook, drag, draw_rash_walk, draw_walk, finish, logged_barks, open_game, roll_across,
  safe_walk,
}

with test_tabs

// This yard's dogs are at (167, 393) on 117 inches, and (443, 134) on 93.
test "a link opens its own yard" {
  tab = open_game("/?street=beagle&house=2")
  expect tab.is_visible("2 Beagle Row")
    and tab.is_visible("Beware of 2 dogs, on 7 to 12 ft of rope.")
  drag(tab, (167, 393), (443, 134))
  wait(1.2s)
  expect tab.texts(css(".shout")) == ["Woof! Woof!"]
  roll_across(tab, 250)
  roll_across(tab, 100)
  expect logged_barks(tab) == ["2", "0", "1"]
}

test "a link that names no yard opens the first one" {
  tab = open_game(each("/?street=beagle&house=1000", "/?street=poodle&house=1", "/?street=beagle"))
  expect tab.is_visible("3 Puppy Lane") and tab.address() == "/?street=puppy&house=3"
}

test "the link that's copied names the yard" {
  tab = open_game()
  tab.click("Copy a link to this yard")
  expect (tab.copied() else "").ends_with("/?street=puppy&house=3")
}

test "a yard that's left half done is found again by Back, or from the list of streets" {
  tab = open_game()
  roll_across(tab, 200)
  draw_rash_walk(tab)
  tab.click("Streets")
  tab.click("New yard on Mastiff Hill")
  expect tab.count(css(".mailbox")) == 5 and logged_barks(tab).is_empty()
  tab.click("Walk")
  expect tab.is_disabled("Undo")

  tab.back()
  expect tab.is_visible("3 Puppy Lane") and logged_barks(tab) == ["1"]
  tab.forward()
  tab.click("Streets")
  tab.click("Resume 3 Puppy Lane")
  expect logged_barks(tab) == ["1"]
}

test "Undo in a yard that's only been looked at doesn't hide the one that's half done" {
  tab = open_game()
  roll_across(tab, 200)
  tab.visit("/?street=puppy&house=4")
  tab.press("ctrl+z")
  tab.click("Streets")
  expect tab.is_visible("Resume 3 Puppy Lane")
}

test "a safe walk leads on to the next street, and its stamps are remembered" {
  tab = open_game()
  draw_walk(tab, safe_walk)
  finish(tab)
  tab.click("On to Beagle Row")
  expect tab.has_text(css("aside h2"), "Beagle Row")
  tab.click("Streets")
  expect tab.texts(css("dialog li p"))[..2] == ["1 dog · 2 of 4 stamps", "2 dogs · 0 of 4 stamps"]
}

test "a carrier who's caught is offered another yard on the same street" {
  tab = open_game()
  draw_rash_walk(tab)
  finish(tab)
  expect not tab.is_visible("On to Beagle Row")
  tab.click("Another yard")
  expect tab.has_text(css("aside h2"), "Puppy Lane") and tab.count(css("#yard .patch")) == 0
}

test "the next yard starts with the cart, and ends with its own walk on show" {
  tab = open_game()
  tab.store(:local, "logbook", busiest_logbook())
  draw_rash_walk(tab)
  finish(tab)
  tab.click("A safe route")
  tab.click("Streets")
  tab.click("Resume 1 Mastiff Hill")
  expect tab.attribute("Roll", "aria-selected") == "true"
  tab.click("Walk")
  finish(tab)
  expect tab.count(css(".swath")) == 1 and tab.count(css(".safe-route")) == 0
  expect tab.is_visible("5 of 5 letters delivered. 63 rolls, par 42.")
}
