// The example in README.md, step by step. If one changes, so should the other.
import test_tabs { becomes_true, css, wait }
import ./player { Inches, click_each, drag, logged_barks, open_game }

with test_tabs

fn feet(across: Int, down: Int) -> Inches { (12 * across, 12 * down) }

test "the README's example plays as it says, from its link to its report" {
  set_time_limit(120s)
  tab = open_game("/?street=puppy&house=3")
  expect tab.is_visible("Beware of 1 dog, on 8 to 14 ft of rope.")

  for down in [2, 6, 26, 30] { drag(tab, feet(10, down), feet(50, down)) }
  for across in [22, 26, 46, 50] { drag(tab, feet(across, 10), feet(across, 40)) }
  wait(2s)
  expect logged_barks(tab) == ["0", "1", "1", "0", "0", "1", "1", "0"]
  expect tab.count(css(".hunch.fitting")) > 0

  tab.click("Mark the dogs")
  drag(tab, feet(36, 16), feet(48, 16))
  expect tab.texts(css(".rings li")) == ["A: 12 ft 0 in"] and tab.is_visible("Every line fits.")

  tab.click("Draw the walk")
  click_each(tab, [feet(54, 28), feet(52, 12), feet(47, 1), feet(27, 1), feet(22, 6)])
  expect tab.is_visible("It reaches every mailbox.")

  tab.click("Set off")
  expect becomes_true(10s, () => tab.is_visible("Special delivery!"))
  expect tab.is_visible("2 of 2 letters delivered. 8 rolls, par 10.")
  expect tab.count(css(".stamp.earned")) == 4
  expect tab.texts(css(".dogs li"))
    == ["Biscuit on 12 ft 2 in Located Stake 1 in off, rope 2 in off."]
}
