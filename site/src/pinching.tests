// A second finger calls off the drag, and a pinch changes nothing in the game (pointers.stet).
import random { Rng }
import test_tabs { BrowserTab, css, wait }
import ./player {
  Inches, click_at, click_each, draw_walk, ends, finger_drag, open_game, safe_walk, slide, touch,
  walk, walk_by,
}

with test_tabs

fn pinch(tab: BrowserTab, at: Inches, first_to_lift: Int) {
  (x, y) = at
  touch(tab, at)
  touch(tab, (x + 60, y + 40), finger: 2)
  slide(tab, (x - 90, y - 60))
  slide(tab, (x + 75, y + 100), finger: 2)
  tab.finger_up(finger: first_to_lift)
  tab.finger_up(finger: 3 - first_to_lift)
}

test "a second finger calls off the first one's drag" {
  tab = open_game()
  touch(tab, (100, 200))
  slide(tab, (300, 200))
  touch(tab, (500, 500), finger: 2)
  slide(tab, (600, 400), finger: 2)
  tab.finger_up(finger: 2)
  tab.finger_up()
  wait(2s)
  expect tab.is_visible("0 of 15 rolls") and tab.count(css(".track")) == 0
}

test "a pinch spends no roll, and one finger can then roll" {
  set_time_limit(120s)
  tab = open_game(width: 390, height: 844)
  pinch(tab, (330, 280), each(1, 2))
  expect tab.is_visible("0 of 15 rolls")
  finger_drag(tab, (100, 550), (400, 550))
  wait(1.2s)
  expect ends(tab, ".track") == "0 550 720 550"
}

test "a pinch leaves no ring and no stop, and moves no corner" {
  set_time_limit(120s)
  first_to_lift = each(1, 2)
  tab = open_game(width: 390, height: 844)
  for tool in ["Mark", "Walk"] {
    tab.click(tool)
    pinch(tab, (330, 280), first_to_lift)
    expect tab.count(css(".ring")) == 0 and walk(tab) == "360,576"
  }

  click_each(tab, safe_walk)
  tab.click("Adjust")
  pinch(tab, (640, 330), first_to_lift)
  expect walk(tab) == walk_by(safe_walk)
}

// The first finger takes the safe walk's first corner, and may drag it. Then up to three land,
// slide and lift in any order, until they're all up. The third is just off the yard, on its scale.
fn fumble(tab: BrowserTab, edit rng: Rng, check: fn()) {
  touch(tab, (640, 330))
  if rng.chance(0.5) { slide(tab, (500, 450)) }
  var down: List<Int> = [1], finger = rng.between(2, 3)
  for _ in 0..6 {
    (x, y) = (rng.below(720), rng.below(600))
    if not down.has(finger) {
      if finger == 3 {
        tab.finger_down(css(".scale"), F64(x) / 3.0, F64(y) / 30.0, finger: finger)
      } else {
        touch(tab, (x / 3, y / 30), finger: finger)
      }

      down.push(finger)
    } else if down.size > 1 and rng.chance(0.6) {
      tab.finger_up(finger: finger)
      down.retain(other => other != finger)
    } else if finger != 3 {
      slide(tab, (x, y), finger: finger)
    }

    check()
    finger = rng.between(1, 3)
  }

  rng.shuffle(edit down)
  for last in down { tab.finger_up(finger: last) }
}

fn drawing(tab: BrowserTab) -> (Text, Int) {
  (walk(tab), tab.count(css(".ring, .pivot, .aim, .wake, .track")))
}

test "no gesture of several fingers draws or saves anything, and one finger then works again" {
  set_time_limit(240s)
  (seed, tool) = each((1, "Roll"), (2, "Mark"), (3, "Draw"), (4, "Adjust"))
  tab = open_game(width: 390, height: 844)
  draw_walk(tab, safe_walk)
  tab.click(tool)
  (drawn, saved) = (drawing(tab), tab.stored(:local, "logbook"))

  var rng = random.new(seed)
  for _ in 0..5 {
    // Escape forgets the first click of a line, and so does a second finger.
    if tool == "Roll" and rng.chance(0.5) { click_at(tab, (50, 50)) }
    fumble(tab, edit rng, () => { expect drawing(tab) == drawn })
    expect drawing(tab) == drawn and tab.stored(:local, "logbook") == saved
  }

  finger_drag(tab, (640, 330), (500, 450))
  expect tab.stored(:local, "logbook") != saved
}
