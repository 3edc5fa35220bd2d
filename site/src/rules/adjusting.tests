import random
import ./samples { place, point }
import ./yard { gate }

const mailboxes: List<Point> = [point(120, 480), point(216, 216), point(48, 168)]

// This has a corner at (216, 576), and leaves the last mailbox waiting.
const drawn: List<Point> = [point(216, 576), point(120, 480), point(216, 216)]

fn after_drag(from: Place, to: Place, take stops: List<Point> = drawn) -> List<Point> {
  var sketch = Sketch { stops }
  adjust(edit sketch, from, to, mailboxes)
  sketch.stops
}

test "a corner moves by as much as the drag, and a leg gets a corner where the drag ends" {
  expect after_drag(place(220, 580), place(244, 568)) == [point(240, 564)] + drawn[1..]
  expect after_drag(place(300, 590), place(310, 500)) == [point(310, 500)] + drawn
  expect after_drag(place(300, 300), place(310, 500)) == drawn
}

test "a drag of under six inches removes a corner and leaves a leg, and one of six moves them" {
  expect after_drag(place(216, 576), place(219, 581)) == drawn[1..]
  expect after_drag(place(216, 576), place(216, 582)) == [point(216, 582)] + drawn[1..]
  expect after_drag(place(300, 576), place(303, 581)) == drawn
  expect after_drag(place(300, 576), place(300, 582)) == [point(300, 582)] + drawn
}

test "the gate and the stops at mailboxes can't be moved or removed" {
  for fixed in [gate, drawn[1], drawn[2]] {
    expect after_drag(Place(fixed), Place(fixed)) == drawn
    expect after_drag(Place(fixed), place(500, 500)).filter(stop => stop != point(500, 500))
      == drawn
  }
}

test "corners stay inside the fence, and a drag out from the fence is no click" {
  expect after_drag(place(216, 576), place(-30, 640)) == [point(0, 600)] + drawn[1..]
  expect after_drag(place(300, 576), place(760, 500)) == [point(720, 500)] + drawn
  expect after_drag(place(0, 300), place(-40, 300), stops: [point(0, 300)]) == [point(0, 300)]
  expect after_drag(place(-15, 300), place(85, 300), stops: [point(0, 300)]) == [point(100, 300)]
}

test "a waiting mailbox is reached only by a corner that's put exactly on it" {
  for spot in [point(49, 168), point(48, 140), point(48, 168)] {
    expect after_drag(place(216, 576), Place(spot)) == [spot] + drawn[1..]
  }
}

test "a corner that's dropped on a mailbox that's already on the walk lands an inch below it" {
  expect after_drag(place(216, 576), place(216, 216)) == [point(216, 217)] + drawn[1..]
  expect after_drag(place(300, 576), place(216, 216)) == [point(216, 217)] + drawn
  expect after_drag(place(216, 216), place(120, 480)) == drawn[..2] + [point(120, 481), drawn[2]]
}

test "no run of drags between stops and mailboxes disturbs those that were reached" (seed: u32) {
  var rng = random.new(seed), stops = drawn
  for _ in 0..30 {
    spots = stops + mailboxes + [gate, point(rng.below(720), rng.below(600))]
    (from, to) = (spots[rng.below(spots.size)], spots[rng.below(spots.size)])
    reached = stops.filter(stop => mailboxes.has(stop))
    stops = after_drag(Place(from), Place(to), stops: stops)
    expect stops.filter(stop => reached.has(stop)) == reached
  }
}
