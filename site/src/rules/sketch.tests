import ./outcome { judge }
import ./samples { line, point }
import ./street { Address, Street, last_house }
import ./yard { Yard }

const mailboxes: List<Point> = [Point { x: 360, y: 100 }, Point { x: 370, y: 400 }]

test "a walk steps aside to the mailboxes that it passes, nearest first" {
  var sketch = Sketch {}
  sketch.walk_to(point(360, 20), mailboxes)
  expect sketch.legs() == [
    line(360, 576, 360, 400), line(360, 400, 370, 400), line(370, 400, 360, 400),
    line(360, 400, 360, 100), line(360, 100, 360, 20),
  ]
}

test "a corner that's beside a mailbox is kept, and the mailbox gets its letter" {
  var sketch = Sketch {}
  sketch.walk_to(point(390, 410), mailboxes)
  expect sketch.stops == [point(390, 410), point(370, 400), point(390, 410)]
}

test "a mailbox that has had its letter no longer bends the walk" {
  var sketch = Sketch { stops: [point(370, 400), point(360, 300)] }
  sketch.walk_to(point(360, 500), mailboxes)
  expect sketch.stops == [point(370, 400), point(360, 300), point(360, 500)]
}

test "a double click adds one stop" {
  var sketch = Sketch {}
  sketch.walk_to(point(100, 500), mailboxes)
  sketch.walk_to(point(101, 500), mailboxes)
  expect sketch.stops == [point(100, 500)]
}

test "a walk is measured from the gate, and each leg is rounded by itself" {
  expect Sketch {}.length() == 0

  // These legs are 1.4 inches long, and then 3.6.
  expect Sketch { stops: [point(361, 575), point(362, 574), point(363, 573)] }.length() == 3
  expect Sketch { stops: [point(362, 573), point(364, 570), point(366, 567)] }.length() == 12
}

// Whether the walk that's drawn by pointing at each of these delivers every letter, unbitten.
fn wins(pointed_at: [Point], kept: Yard) -> Bool {
  var sketch = Sketch {}
  for spot in pointed_at {
    sketch.walk_to(target_of(spot, kept.mailboxes), kept.mailboxes)
  }

  judged = judge(sketch, kept)
  not judged.is_caught and judged.delivered == kept.mailboxes
}

// The points that a drag along the route gives, about two feet apart.
fn traced(route: [Point]) -> List<Point> {
  var trail = List<Point>()
  for i in 1..route.size {
    (from, to) = (route[i - 1], route[i])
    steps = (from.distance(to) / 25.0).to_int_clamped(1, 99)
    for step in 1..=steps {
      trail.push(
        point(from.x + (to.x - from.x) * step / steps, from.y + (to.y - from.y) * step / steps)
      )
    }
  }

  trail
}

test "every yard is won by dragging along its safe route, or by clicking on or beside its corners" {
  set_time_limit(120s)
  slips = [-5, 0, 5].flat_map(x => [-5, 0, 5].map(y => (x, y)))
  var lost = List<Text>()
  for street in Street.all {
    for number in 1..=last_house {
      address = Address { street, number }
      kept = address.lay_out()
      if not wins(traced(kept.safe_route), kept) { lost.push("{address.title()} by a drag") }
      for (x, y) in slips {
        clicks = kept.safe_route[1..].map(corner => point(corner.x + x, corner.y + y))
        if not wins(clicks, kept) { lost.push("{address.title()} off by {x}, {y}") }
      }
    }
  }

  expect lost == []
}
