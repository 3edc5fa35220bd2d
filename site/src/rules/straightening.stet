// Dropping the corners that make little difference to a walk. It goes by the player's rings, and
// knows nothing of the dogs.
import ./geometry { Circle, Line, Point, foot, is_near }
import ./sketch { Sketch }
import ./yard { gate }

// Whether the walk may skip the stops from `first` up to `last`, and go straight to that one.
spec fn may_skip(sketch: Sketch, first: Int, last: Int, mailboxes: [Point]) -> Bool {
  if not (0 <= first < last < sketch.stops.size) { return false }
  leg = Line { from: ([gate] + sketch.stops)[first], to: sketch.stops[last] }
  (every ring in sketch.rings { not is_near(ring.stake, leg, ring.rope) })
    and every i in first..last {
      is_near(sketch.stops[i], leg, 12) and not mailboxes.has(sketch.stops[i])
    }
}

// Whether `chosen` is the latest stop that the walk may skip to, or is `first` if there's none.
spec fn is_latest(chosen: Int, sketch: Sketch, first: Int, mailboxes: [Point]) -> Bool {
  first <= chosen < sketch.stops.size
    and (chosen == first or may_skip(sketch, first, chosen, mailboxes))
    and every later in chosen + 1..sketch.stops.size {
      not may_skip(sketch, first, later, mailboxes)
    }
}

// The position of the first stop that comes after this many of those that are kept.
spec fn first_after(count: Int, kept: [Size]) -> Int {
  if 0 < count <= kept.size { kept[count - 1] + 1 } else { 0 }
}

// A stop at a mailbox is never skipped, since passing a mailbox doesn't deliver to it.
fn can_skip(sketch: Sketch, first: Size, last: Size, mailboxes: [Point]) -> Bool {
  require first < last < sketch.stops.size
  claim result == may_skip(sketch, first, last, mailboxes)

  leg = Line { from: sketch.leg(first).from, to: sketch.stops[last] }

  // The rings come first because they're few, and a scribble inside one can have many stops.
  not sketch.crosses_a_ring(leg) and sketch.stops[first..last].all(stop => {
    Circle { center: stop, radius: foot }.touches(leg) and not mailboxes.has(stop)
  })
}

// The latest stop that the walk can go straight to, when it would have gone to `first`. A stop that
// it can't go to doesn't rule out a later one, so this looks from the far end.
fn next_stop(sketch: Sketch, first: Size, mailboxes: [Point]) -> Size {
  require first < sketch.stops.size
  claim is_latest(result, sketch, first, mailboxes)

  for last in reverse first + 1..sketch.stops.size {
    if can_skip(sketch, first, last, mailboxes) { return last }
  }

  first
}

// The positions of the stops that are left after going along the walk once.
fn kept_stops(sketch: Sketch, mailboxes: [Point]) -> List<Size> {
  claim every i, stop in result { is_latest(stop, sketch, first_after(i, result), mailboxes) }
  claim first_after(result.size, result) == sketch.stops.size
  claim result.map(stop => sketch.stops[stop]).filter(stop => mailboxes.has(stop))
    == sketch.stops.filter(stop => mailboxes.has(stop))

  var kept = List<Size>(), first = 0
  while first < sketch.stops.size {
    invariant kept.map(stop => sketch.stops[stop]).filter(stop => mailboxes.has(stop))
      == sketch.stops[..first].filter(stop => mailboxes.has(stop))

    last = next_stop(sketch, first, mailboxes)
    prove sketch.stops[first..last].filter(stop => mailboxes.has(stop)).is_empty()
    kept.push(last)
    first = last + 1
  }

  kept
}

pub fn straightened(sketch: Sketch, mailboxes: [Point]) -> Sketch {
  spec kept = kept_stops(sketch, mailboxes)

  // No stop is added or moved, the walk ends where it did, and the rings are left alone.
  claim result.stops.size == kept.size and every i, stop in kept {
    first_after(i, kept) <= stop < sketch.stops.size and result.stops[i] == sketch.stops[stop]
  }

  claim result.walk_end() == sketch.walk_end() and result.rings == sketch.rings

  // Every stop that's dropped is within a foot of the leg that replaces it.
  claim every i, stop in kept {
    every dropped in first_after(i, kept)..stop {
      is_near(sketch.stops[dropped], result.leg(i), 12)
    }
  }

  // A ring that the walk didn't touch is still untouched.
  claim every ring in sketch.rings {
    (any i in 0..sketch.stops.size { ring.reaches(sketch.leg(i)) })
      or every i in 0..result.stops.size { not ring.reaches(result.leg(i)) }
  }

  // The stops at mailboxes are just as they were, and in the same order.
  claim result.stops.filter(stop => mailboxes.has(stop))
    == sketch.stops.filter(stop => mailboxes.has(stop))

  Sketch { ..sketch, stops: kept_stops(sketch, mailboxes).map(stop => sketch.stops[stop]) }
}
