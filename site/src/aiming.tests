// The cart runs along the line that was drawn. This aims all over the page, and measures in floats,
// so that it shares no geometry with the rules.
import random { Rng }
import test_tabs { BrowserTab, css }
import ./player { Inches, attributes, click_at, drag, ends, open_game, point_to, start_drag, walk }

with test_tabs

// Band 0 is the sidewalk before the grass, 1 is the grass, and 2 is the sidewalk after it.
fn pick_in_band(band: Int, far_fence: Int, edit rng: Rng) -> Int {
  (low, high) = [(-40, 0), (1, far_fence - 1), (far_fence, far_fence + 40)][band]
  rng.between(low, high)
}

// The nine regions are the grass, the four sidewalks and their four corners.
fn pick_in_region(region: Int, edit rng: Rng) -> Inches {
  x = pick_in_band(region % 3, 720, edit rng)
  (x, pick_in_band(region / 3, 600, edit rng))
}

fn are_past_one_fence(inches: [F64], far_fence: F64) -> Bool {
  inches.all(inch => inch <= 0.0) or inches.all(inch => inch >= far_fence)
}

// Where the cart should start and stop, as x, y, x and y, if it should roll at all.
fn true_ends(first: Inches, second: Inches) -> List<F64> {
  var xs = [F64(first.0), F64(second.0)], ys = [F64(first.1), F64(second.1)]
  if are_past_one_fence(xs, 720.0) or are_past_one_fence(ys, 600.0) {
    for edit x in xs { x = x.clamp(0.0, 720.0) }
    for edit y in ys { y = y.clamp(0.0, 600.0) }
  }

  (start, step) = ([xs[0], ys[0]], [xs[1] - xs[0], ys[1] - ys[0]])
  var enters = -F64.infinity(), leaves = F64.infinity()
  for axis, far_fence in [720.0, 600.0] {
    if step[axis] == 0.0 { continue }
    (near, far) = (-start[axis] / step[axis], (far_fence - start[axis]) / step[axis])
    enters = max(enters, min(near, far))
    leaves = min(leaves, max(near, far))
  }

  if step[0].hypot(step[1]) <= 24.0 or enters >= leaves { return [] }
  [enters, leaves].flat_map(steps => [start[0] + steps * step[0], start[1] + steps * step[1]])
}

fn line_shown(tab: BrowserTab, selector: Str) -> List<F64> {
  if tab.count(css(selector)) == 0 { return [] }
  ends(tab, selector).words().list().map(word => word.to_float() else panic("an end is a number"))
}

test "a line between any two regions shows where it was drawn, and is rolled there" {
  set_time_limit(240s)
  (region, is_dragged) = (each(0..9), each(true, false))
  var rng = random.stream(region, if is_dragged { 0 } else { 1 })
  var aimed = List<List<F64>>()
  tab = open_game()

  for other_region in 0..9 {
    first = pick_in_region(region, edit rng)
    second = pick_in_region(other_region, edit rng)
    if is_dragged {
      start_drag(tab, first, second)
    } else {
      click_at(tab, first)
      point_to(tab, second)
    }

    (shown, wanted) = (line_shown(tab, ".aim"), true_ends(first, second))
    expect shown.size == wanted.size
    for i, inches in wanted { expect (shown[i] - inches).abs() < 0.501 }
    if not shown.is_empty() { aimed.push(shown) }

    if not is_dragged { tab.pointer_down() }
    tab.pointer_up()

    // A very short drag counts as a click, which would begin the next line.
    tab.press("escape")
  }

  tab.reload()
  expect tab.count(css(".track")) == aimed.size
  for i, line in aimed {
    expect line_shown(tab, ":nth-child({i + 1} of .track)") == line
  }
}

test "for a ring or a walk, a point on the sidewalk means the nearest one on the fence" {
  tab = open_game()
  tab.click("Mark")
  drag(tab, (-30, 100), (-10, 220))
  expect attributes(tab, ".ring", ["transform"]) == "translate(0 100)"
  expect tab.texts(css(".rings li")) == ["A: 10 ft 0 in"]

  tab.click("Walk")
  drag(tab, (-30, 500), (100, 630))
  expect walk(tab) == "360,576 0,500 100,600"
}
