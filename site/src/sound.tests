import test_tabs
import ./player { Ear, open_game, roll_across }

with test_tabs, Speaker = Ear {}

test "a roll rumbles, and then barks once for each dog, unless the sound is off" {
  tab = open_game()
  roll_across(tab, 500.0)
  expect Speaker.tones.map(tone => tone.from) == [70.0]
  roll_across(tab, 200.0)
  expect Speaker.tones.map(tone => tone.from) == [70.0, 70.0, 330.0, 198.0]

  tab.click("Turn sound off")
  roll_across(tab, 200.0)
  expect Speaker.tones.size == 4
}
