import test_tabs { becomes_true, wait }
import ./player { Ear, drag, draw_walk, open_game, open_with_walk, roll_across, safe_walk }

with test_tabs, Speaker = Ear {}

test "a roll rumbles, and then barks once for each dog, unless the sound is off" {
  tab = open_game()
  roll_across(tab, 500)
  expect Speaker.tones.map(tone => tone.from) == [70.0]
  roll_across(tab, 200)
  expect Speaker.tones.map(tone => tone.from) == [70.0, 70.0, 330.0, 198.0]

  tab.click("Turn sound off")
  roll_across(tab, 200)
  expect Speaker.tones.size == 4
}

test "a dog stops barking while the tab is hidden, and then the walk goes on" {
  set_time_limit(120s)
  tab = open_game()
  draw_walk(tab, safe_walk)
  tab.click("Set off")
  expect becomes_true(3s, () => Speaker.tones.any(tone => tone.from == 330.0))

  tab.hide()
  Speaker.tones.clear()
  wait(30s)
  expect Speaker.tones.is_empty()

  tab.show()
  expect becomes_true(10s, () => tab.is_visible("The mail got through!"))
  expect Speaker.tones.any(tone => tone.from == 330.0)
}

test "the second dog barks just after the first, unless the tab is hidden between them" {
  is_hidden = each(false, true)
  tab = open_game("/?street=beagle&house=6")
  drag(tab, (290, 100), (290, 300))
  while Speaker.tones.size == 1 { wait(20ms) }
  if is_hidden { tab.hide() }
  wait(200ms)
  expect Speaker.tones.map(tone => tone.from) == [70.0, 330.0, 198.0]
  wait(50ms)
  expect Speaker.tones[3..].map(tone => tone.from) == if is_hidden { [] } else { [470.0, 282.0] }
}

test "each mailbox gets one chime as the walk plays out, and a reload brings none" {
  set_time_limit(120s)
  tab = open_with_walk("/", safe_walk)
  tab.click("Set off")
  expect becomes_true(10s, () => tab.is_visible("The mail got through!"))
  chimes = Speaker.tones.filter(tone => not tone.is_gruff)
  expect chimes.map(tone => tone.from) == [784.0, 1175.0, 784.0, 1175.0]

  Speaker.tones.clear()
  tab.reload()
  wait(2s)
  expect tab.is_visible("The mail got through!") and Speaker.tones.is_empty()
}
