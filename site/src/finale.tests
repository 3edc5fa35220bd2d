import test_tabs { css, wait }
import ./player { attributes, click_at, draw_rash_walk, draw_walk, open_game, safe_walk, walk }

with test_tabs

test "the dog isn't on the page until the carrier sets off, with a walk to every mailbox" {
  tab = open_game()
  tab.click("Walk")
  expect tab.is_disabled("Set off")
  draw_walk(tab, safe_walk)
  expect tab.count(css("#yard .patch, #yard .hound")) == 0
  tab.click("Set off")
  expect attributes(tab, "#yard .patch", ["cx", "cy", "r"]) == "431 192 146"
  expect tab.count(css("#yard .hound")) == 1
}

test "letters are delivered as the carrier gets to them, and then all the grass is mown" {
  tab = open_game()
  draw_walk(tab, safe_walk)
  tab.click("Set off")
  wait(1s)
  expect tab.count(css(".is-delivered")) == 0
  wait(2.5s)
  expect tab.count(css(".is-delivered")) == 1 and tab.count(css(".half-mown")) > 0
  wait(6s)
  expect tab.count(css(".is-delivered")) == 2 and tab.count(css(".half-mown")) == 0
  expect attributes(tab, ".carrier:not(.caught)", ["transform"]) == "translate(264 72)"
}

test "a walk through the circle ends at the dog, and can't then be redrawn" {
  tab = open_game()
  draw_rash_walk(tab)
  tab.click("Set off")
  tab.click("Skip to the end")
  expect tab.count(css(".carrier.caught")) == 1 and tab.count(css(".is-delivered")) == 1
  click_at(tab, (100, 100))
  expect walk(tab) == "360,576 200,300 264,72 624,144"
}
