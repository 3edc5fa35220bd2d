import random
import ./samples { place, point }
import ./yard { gate }

const mailboxes: List<Point> = [Point { x: 120, y: 480 }]

// This steps aside to the mailbox and back, so it has two corners at (140, 480).
const stepping_aside = Sketch {
  stops: [point(140, 576), point(140, 480), point(120, 480), point(140, 480), point(140, 300)],
}

fn held_at(x: Int, y: Int) -> WalkGrip? { walk_grip_at(place(x, y), stepping_aside, mailboxes) }

test "a corner or a leg is in reach at 20 inches, and no further" {
  expect held_at(152, 284) == :corner(4) and held_at(152, 283) is none
  expect held_at(160, 400) == :leg(4) and held_at(161, 400) is none
}

test "a corner in reach wins over a leg that's nearer" {
  expect held_at(140, 320) == :corner(4) and held_at(140, 321) == :leg(4)
}

test "the later corner or leg wins a tie" {
  expect held_at(140, 480) == :corner(3)
  expect held_at(110, 480) == :leg(3)

  // This is as near to the first leg as to the second, and then an inch nearer.
  expect held_at(158, 558) == :leg(1) and held_at(158, 559) == :leg(0)
}

test "a press on the gate or a mailbox takes a leg" {
  expect held_at(gate.x, gate.y) == :leg(0) and held_at(119, 480) == :leg(3)
  expect walk_grip_at(Place(gate), Sketch {}, mailboxes) is none
}

test "a press on the sidewalk is measured from where it is" {
  sketch = Sketch { stops: [point(0, 300)] }
  expect walk_grip_at(place(-20, 300), sketch, mailboxes) == :corner(0)
  expect walk_grip_at(place(-21, 300), sketch, mailboxes) is none
}

// This finds the leg's nearest point in floats, and so shares no geometry with the rules.
fn distance(pressed: Place, from: Point, to: Point) -> F64 {
  (run, rise) = (F64(to.x - from.x), F64(to.y - from.y))
  (x, y) = (F64(pressed.x - from.x), F64(pressed.y - from.y))
  fraction = ((x * run + y * rise) / max(run * run + rise * rise, 1.0)).clamp(0.0, 1.0)
  (x - fraction * run).hypot(y - fraction * rise)
}

fn last_of_least(distances: [F64]) -> Size? {
  var least = 20.0
  for each_distance in distances { least = min(least, each_distance) }
  distances.find_last_where(other => other < least + 1e-9)
}

test "a press takes what a plain measurement says, on a crowded walk" (seed: u32) {
  var rng = random.new(seed)
  spots = List.filled_by(4, _ => point(rng.between(60, 180), rng.between(420, 540))) + mailboxes
  stops = List.filled_by(6, _ => spots[rng.below(spots.size)])
  path = [gate] + stops

  for _ in 0..20 {
    pressed = place(rng.between(40, 200), rng.between(400, 560))
    corner = last_of_least(stops.map(stop => if mailboxes.has(stop) {
      99.0
    } else {
      distance(pressed, stop, stop)
    }))

    leg = last_of_least(List.filled_by(stops.size, i => distance(pressed, path[i], path[i + 1])))
    expect walk_grip_at(pressed, Sketch { stops }, mailboxes)
      == if corner is some(stop) {
        some(WalkGrip.corner(stop))
      } else {
        leg.map(i => WalkGrip.leg(i))
      }
  }
}
