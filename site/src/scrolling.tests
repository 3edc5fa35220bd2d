// The yard stays where it is under a drag, though the panel beside it changes. Scrollbars take up
// no room in these tests, so test/scrollbars.mjs tries those.
import random
import test_tabs { BoundingBox, BrowserTab, css, wait }
import ./picture/frame
import ./player {
  Inches, attributes, drag, ends, logged_barks, open_game, point_to, scroll_to_bottom, slide, touch,
  yard,
}

with test_tabs

// A test's steps follow the yard wherever it goes, but a finger doesn't. This slides one to the
// place on the screen where that point was when the yard was at `picture`.
fn slide_to(tab: BrowserTab, picture: BoundingBox, to: Inches) {
  (now, scale) = (tab.bounding_box(yard()), F64(frame.width) / picture.width)
  right = ((picture.x - now.x) * scale).round().to_int_clamped()
  down = ((picture.y - now.y) * scale).round().to_int_clamped()
  slide(tab, (to.0 + right, to.1 + down))
}

test "on a scrolled page, a roll is the line that was drawn, though a count comes during the drag" {
  set_time_limit(120s)
  (width, height) = each((412, 915), (390, 844), (1280, 560))
  tab = open_game(width: width, height: height)
  scroll_to_bottom(tab)
  drag(tab, (100, 550), (400, 550))

  picture = tab.bounding_box(yard())
  touch(tab, (100, 450))
  expect logged_barks(tab).is_empty()
  wait(1.2s)
  slide_to(tab, picture, (400, 450))
  tab.finger_up()
  wait(1.2s)
  expect logged_barks(tab) == ["0", "0"]
  expect ends(tab, "#yard :nth-child(2 of .track)") == "0 450 720 450"
}

test "on a scrolled page, a ring moves by as much as the drag, though it comes to fit the lines" {
  set_time_limit(120s)
  tab = open_game(width: 412, height: 915)
  drag(tab, (100, 100), (400, 100))
  wait(1.2s)
  tab.click("Mark")
  drag(tab, (430, 250), (550, 250))
  scroll_to_bottom(tab)

  picture = tab.bounding_box(yard())
  touch(tab, (430, 250))
  for y in [240, 230, 220, 215, 210] { slide_to(tab, picture, (430, y)) }
  tab.finger_up()
  expect attributes(tab, ".ring", ["transform"]) == "translate(430 210)"
  expect tab.is_visible("Every line fits.")
}

test "the yard keeps its place and size from press to release, in any tool, window and scroll" {
  set_time_limit(240s)
  (width, height) = each((360, 800), (412, 915), (844, 390), (1280, 560))
  tab = open_game("/?street=beagle&house=6", width: width, height: height)
  var rng = random.new(width), panel_changes = 0
  for tool in ["Roll", "Mark", "Mark", "Walk", "Adjust", "Roll"] {
    // This cart's count comes in the middle of the drag.
    if tool == "Adjust" { tab.click("Walk") } else { tab.click("Roll") }
    if tool != "Adjust" { drag(tab, (100, rng.between(400, 590)), (600, 500)) }

    tab.click(tool)

    point_to(tab, (360, 560))
    tab.scroll_by(yard(), 0.0, if rng.chance(0.7) { 2000.0 } else { F64(rng.between(-200, 200)) })
    wait(200ms)
    point_to(tab, (360, 560))
    (picture, panel) = (tab.bounding_box(yard()), tab.bounding_box(css("aside")))
    tab.pointer_down()
    for _ in 0..5 {
      expect tab.bounding_box(yard()) == picture
      point_to(tab, (rng.below(720), rng.between(500, 600)))
      wait(250ms)
    }

    expect tab.bounding_box(yard()) == picture
    if tab.bounding_box(css("aside")).height != panel.height { panel_changes += 1 }
    tab.pointer_up()
  }

  expect panel_changes > 0
}
