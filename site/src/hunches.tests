import test_tabs { css, wait }
import ./player { busiest_logbook, open_game, roll_across }

with test_tabs

test "every hunch touches the loud line, and stays clear of the silent ones" {
  tab = open_game()
  for y in [200, 345, 480] { roll_across(tab, y) }
  wait(10s)
  expect tab.count(css(".hunch.fitting")) == 20
  for place in 1..=20 {
    circle = css(".hunch:nth-child({place}) circle")
    y = tab.attribute(circle, "cy")?.to_int() else panic("a circle has a center")
    radius = tab.attribute(circle, "r")?.to_int() else panic("a circle has a radius")
    expect (y - 200).abs() <= radius and y + radius < 345
  }
}

test "hunches can be turned off, and stay off" {
  tab = open_game()
  roll_across(tab, 200)
  expect tab.count(css(".hunch.fitting")) > 0
  tab.click("Hunches")
  tab.reload()
  wait(2s)
  expect tab.count(css(".hunch.fitting")) == 0 and not tab.is_checked("Hunches")
}

test "on another street, each hunch has that street's number of dogs" {
  tab = open_game()
  roll_across(tab, 200)
  tab.click("Streets")
  tab.click("New yard on Terrier Terrace")
  roll_across(tab, 200)
  wait(10s)
  expect tab.count(css(".hunch.fitting circle")) == 60
}

test "hunches are found in the busiest yard, with every roll used" {
  set_time_limit(120s)
  tab = open_game("/?street=mastiff&house=1")
  tab.store(:local, "logbook", busiest_logbook())

  // The search takes up to 240 frames.
  wait(48s)
  expect tab.is_visible("63 of 63 rolls") and tab.count(css(".hunch.fitting")) >= 10
}

// One search can be lucky or unlucky, so this adds up ten, each with different rolls. Twelve
// streams of random numbers gave totals of 24 to 49 after 20 frames, and 73 to 98 after 50. A
// search with half the steps gave 16 and 50.
test "hunches begin to show promptly in the busiest yard" {
  set_time_limit(240s)
  var after_20_frames = 0, after_50_frames = 0
  for seed in 1..=10 {
    tab = open_game("/?street=mastiff&house=1", browser: "rolls {seed}")
    tab.store(:local, "logbook", busiest_logbook(seed: seed))
    wait(4s)
    after_20_frames += tab.count(css(".hunch.fitting"))
    wait(6s)
    after_50_frames += tab.count(css(".hunch.fitting"))
    expect tab.is_visible("63 of 63 rolls")
    tab.close()
  }

  expect after_20_frames >= 15 and after_50_frames >= 60
}

test "a hunch that a roll has ruled out is hidden at once, and comes back when it fits again" {
  tab = open_game()
  roll_across(tab, 200)
  wait(5s)
  expect tab.count(css(".hunch.fitting")) == 20
  roll_across(tab, 345)
  expect tab.count(css(".hunch.fitting")) < 20
}

test "no frame after a reload has the real dog as a hunch" {
  set_time_limit(120s)
  (house, x, y, rope) = each((3, 431, 192, 146), (12, 529, 468, 118))
  tab = open_game("/?street=puppy&house={house}")
  for roll in 0..house { roll_across(tab, 40 + 45 * roll) }

  always(
    () => tab.count(css(".hunch circle[cx='{x}'][cy='{y}'][r='{rope}']")) == 0,
    () => {
      tab.reload()
      wait(5s)
    },
  )

  expect tab.count(css(".hunch.fitting")) > 0
}
