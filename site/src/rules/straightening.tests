import random
import ./samples { dog_at, point }
import ./yard { Dog, gate }

fn after_press(stops: List<Point>, rings: List<Dog> = [], mailboxes: [Point] = []) -> List<Point> {
  straightened(Sketch { rings, stops }, mailboxes).stops
}

test "a walk of no stops or of one stays as it is" {
  expect after_press([]).is_empty()
  for stop in [gate, point(360, 300)] { expect after_press([stop]) == [stop] }
}

test "a stop is dropped if it's at most a foot from the leg's nearest point" {
  end = point(360, 300)

  // These are beside the leg, beyond its end and behind the gate.
  for near in [point(372, 476), point(360, 288), point(360, 588)] {
    expect after_press([near, end]) == [end]
  }

  for far in [point(373, 476), point(360, 287), point(360, 589), point(369, 291)] {
    expect after_press([far, end]) == [far, end]
  }
}

test "a walk that comes back to the gate still ends there" {
  expect after_press([point(365, 570), gate]) == [gate]
  expect after_press([point(360, 500), point(360, 400), point(360, 500), gate])
    == [point(360, 400), gate]
}

test "a new leg can't touch a ring's rim, and an old one that's in a ring stays" {
  bent = [point(350, 440), point(360, 300)]
  expect after_press(bent, rings: [dog_at(400, 440, 40)]) == bent
  expect after_press(bent, rings: [dog_at(400, 440, 39)]) == bent[1..]

  through = [point(360, 540), point(360, 500), point(360, 400), point(360, 350), point(360, 300)]
  expect after_press(through, rings: [dog_at(360, 450, 40)])
    == [point(360, 500), point(360, 400), point(360, 300)]
}

test "a stop at a mailbox stays, even in the middle of a straight line or on a second call" {
  (mailbox, end) = (point(360, 400), point(360, 200))
  stops = [point(360, 500), mailbox, point(360, 300), end]
  expect after_press(stops) == [end]
  expect after_press(stops, mailboxes: [mailbox]) == [mailbox, end]
  expect after_press([mailbox, point(365, 400), mailbox, end], mailboxes: [mailbox])
    == [mailbox, mailbox, end]
}

test "a second press can drop a stop that the first one kept" {
  once = after_press([point(374, 476), point(368, 376), point(360, 276)])
  expect once == [point(368, 376), point(360, 276)]
  expect after_press(once) == [point(360, 276)]
}

// The model is written from the rule in README.md, and shares no geometry with the game. Both sides
// of its comparison are multiplied by `whole` squared.
fn model_is_within(inches: Int, spot: Point, from: Point, to: Point) -> Bool {
  (run, rise, x, y) = (to.x - from.x, to.y - from.y, spot.x - from.x, spot.y - from.y)
  whole = max(run.pow(2) + rise.pow(2), 1)
  part = (x * run + y * rise).clamp(0, whole)
  (whole * x - part * run).pow(2) + (whole * y - part * rise).pow(2) <= (whole * inches).pow(2)
}

fn model(from: Point, ahead: [Point], rings: [Dog], mailboxes: [Point]) -> List<Point> {
  if ahead.is_empty() { return [] }

  var latest = 0
  for i, to in ahead {
    if ahead[..i].all(stop => model_is_within(12, stop, from, to) and not mailboxes.has(stop))
        and not rings.any(ring => model_is_within(ring.rope, ring.stake, from, to)) {
      latest = i
    }
  }

  [ahead[latest]] + model(ahead[latest], ahead[latest + 1..], rings, mailboxes)
}

test "a wobbly walk among rings and mailboxes is straightened as the model says" (seed: u32) {
  var rng = random.new(seed), stops = List<Point>(), y = gate.y

  // Steps of whole quarters of a foot make ties and repeated stops common.
  for _ in 0..rng.below(40) {
    y = (y + 12 - 12 * rng.below(5)).clamp(0, 600)
    stops.push(point(345 + 3 * rng.below(11), y))
  }

  rings = List.filled_by(rng.below(4), _ => dog_at(402 + 3 * rng.below(9), rng.below(600), 48))
  mailboxes = stops.filter(_ => rng.below(12) == 0)
  expect straightened(Sketch { rings, stops }, mailboxes)
    == Sketch { rings, stops: model(gate, stops, rings, mailboxes) }
}

// The work here is cubic if the stops are measured before the rings.
test "a long scribble along one line inside a ring is left as it is, in good time" {
  stops = List.filled_by(2000, i => point(360, 100 + 25 * (i % 2)))
  expect after_press(stops, rings: [dog_at(360, 120, 150)]) == stops
}
