// Dropping the corners that make little difference to a walk. It goes by the player's rings, and
// knows nothing of the dogs.
import ./geometry { Circle, Line, Point, foot }
import ./sketch { Sketch }

// The leg that would take the place of those that end at the stops from `first` to `last`.
fn shortcut(sketch: Sketch, first: Size, last: Size) -> Line {
  Line { from: sketch.leg(first).from, to: sketch.stops[last] }
}

// Whether the walk can go straight to `last`, and skip the stops from `first` up to it. A stop at a
// mailbox is never skipped, since passing a mailbox doesn't deliver to it.
fn can_skip(sketch: Sketch, first: Size, last: Size, mailboxes: [Point]) -> Bool {
  leg = shortcut(sketch, first, last)

  // The rings come first because they're few, and a scribble inside one can have many stops.
  not sketch.crosses_a_ring(leg) and sketch.stops[first..last].all(stop => {
    Circle { center: stop, radius: foot }.touches(leg) and not mailboxes.has(stop)
  })
}

// The latest stop that the walk can go straight to, when it would have gone to `first`. A stop that
// it can't go to doesn't rule out a later one, so this looks from the far end.
fn next_stop(sketch: Sketch, first: Size, mailboxes: [Point]) -> Size {
  for last in reverse first + 1..sketch.stops.size {
    if can_skip(sketch, first, last, mailboxes) { return last }
  }

  first
}

// Goes along the walk once.
pub fn straightened(sketch: Sketch, mailboxes: [Point]) -> Sketch {
  var stops = List<Point>(), first = 0
  while first < sketch.stops.size {
    last = next_stop(sketch, first, mailboxes)
    stops.push(sketch.stops[last])
    first = last + 1
  }

  Sketch { ..sketch, stops }
}
