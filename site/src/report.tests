import test_tabs { css }
import ./player {
  attributes, drag, draw_rash_walk, draw_walk, ends, finish, open_game, open_with_walk,
  reported_lengths, roll_across, safe_walk, shown_length, straight_walk, terrace,
}

with test_tabs

test "a perfect visit earns every stamp" {
  tab = open_game()
  roll_across(tab, 200)
  tab.click("Mark")
  drag(tab, (420, 200), (560, 200))
  draw_walk(tab, safe_walk)
  finish(tab)
  expect tab.is_visible("Special delivery!")
    and tab.is_visible("2 of 2 letters delivered. 1 roll, par 10.")
  expect tab.count(css(".stamp.earned")) == 4
  expect tab.texts(css(".dogs li"))
    == ["Biscuit on 12 ft 2 in Located Stake 1 ft 2 in off, rope 6 in off."]

  tab.click("My rolls")
  expect ends(tab, ".track") == "0 200 720 200"
}

test "a safe walk past a dog that was marked in the wrong place earns just the walk's stamps" {
  tab = open_game()
  tab.click("Mark")
  drag(tab, (380, 200), (520, 200))
  draw_walk(tab, safe_walk)
  finish(tab)
  expect tab.is_visible("The mail got through!")
  expect attributes(tab, ".ring", ["transform"]) == "translate(380 200)"
  expect tab.texts(css(".stamp.earned")) == ["Walked unbitten", "Express"]
  expect tab.texts(css(".dogs li"))
    == ["Biscuit on 12 ft 2 in Missed Stake 4 ft 4 in off, rope 6 in off."]
}

test "a stake that's three feet off is located, and one that's a hair further is missed" {
  set_time_limit(120s)
  (ring_y, verdict) = each(
    (some(192), "Located Stake 3 ft 0 in off, rope 0 in off."),
    (some(193), "Missed Stake 3 ft 1 in off, rope 0 in off."),
    (none, "Missed You drew no ring."),
  )

  tab = open_game()
  tab.click("Mark")
  if ring_y is some(y) { drag(tab, (467, y), (613, y)) }
  draw_walk(tab, safe_walk)
  finish(tab)
  expect tab.texts(css(".dogs li")) == ["Biscuit on 12 ft 2 in {verdict}"]
}

test "a carrier who's caught is told by whom, and can see the route that was there all along" {
  tab = open_game()
  draw_rash_walk(tab)
  finish(tab)
  expect tab.is_visible("Biscuit got you!") and tab.count(css(".stamp.earned")) == 0
  expect tab.is_visible("1 of 2 letters delivered. 0 rolls, par 10.")

  tab.click("A safe route")
  expect attributes(tab, ".safe-route", ["points", "stroke-width"])
    == "360,576 240,144 264,72 240,240 336,360 480,384 600,264 624,144 48"
}

test "the report gives the whole walk's length and the allowance, even after a bite" {
  tab = open_with_walk(terrace, straight_walk)
  expect shown_length(tab) == "59 ft 6 in"
  finish(tab)
  expect tab.has_text(css(".report h3"), "got you!") and tab.count(css(".stamp.earned")) == 0
  expect tab.texts(css(".lengths dt")) == ["Length", "Allowance"]
  expect reported_lengths(tab) == ["59 ft 6 in", "66 ft 4 in"]
}
