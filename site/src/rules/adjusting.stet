// What a drag or a click does to a walk that's being adjusted.
import ./geometry { Place, Point }
import ./walk_grip { walk_grip_at }
import ./sketch { Sketch }

const shortest_drag = 6

pub fn is_click(from: Place, to: Place) -> Bool {
  claim result == ((to.x - from.x) * (to.x - from.x) + (to.y - from.y) * (to.y - from.y) < 6 * 6)

  from.squared_distance(to) < shortest_drag * shortest_drag
}

// Where a corner goes when it's dropped at a place. That's never on a mailbox that the walk already
// stops at, since it would be a second stop there, which could come out of turn and couldn't be
// removed. Mailboxes are clear of the fence and of each other, so it goes just an inch further
// down.
fn landing(place: Place, stops: [Point], mailboxes: [Point]) -> Point {
  spec dropped = place.nearest_point()

  claim not (mailboxes.has(result) and stops.has(result))
  claim if not (mailboxes.has(dropped) and stops.has(dropped)) { result == dropped }

  // Otherwise it goes straight down, and past nothing but mailboxes.
  claim result.x == dropped.x and result.y >= dropped.y
  claim every passed: Point {
    if passed.x == dropped.x and dropped.y <= passed.y < result.y { mailboxes.has(passed) }
  }

  var spot = place.nearest_point()
  while mailboxes.has(spot) and stops.has(spot) { spot.y += 1 }
  spot
}

// Presses at `from`, and lets go at `to`.
pub fn adjust(edit sketch: Sketch, from: Place, to: Place, mailboxes: [Point]) {
  spec before = old sketch.stops

  // The stops at the mailboxes that had been reached are just as they were, and in the same order.
  claim sketch.stops.filter(stop => mailboxes.has(stop) and before.has(stop))
    == before.filter(stop => mailboxes.has(stop))
  claim every mailbox in mailboxes {
    if before.has(mailbox) { sketch.stops.has(mailbox) }
  }

  // One corner is removed, moved or added, and nothing else changes.
  claim sketch.rings == old sketch.rings
  claim sketch.stops == match walk_grip_at(from, old sketch, mailboxes) {
    some(:corner(i)) if is_click(from, to) => before[..i] + before[i + 1..]
    some(:corner(i)) =>
      before[..i] + [landing(moved(before[i], from, to), before, mailboxes)] + before[i + 1..]
    some(:leg(i)) if not is_click(from, to) =>
      before[..i] + [landing(to, before, mailboxes)] + before[i..]
    else => before
  }

  grip = walk_grip_at(from, sketch, mailboxes) else return

  // Before the change, every stop at a mailbox is at one that has been reached.
  prove before.filter(stop => mailboxes.has(stop) and before.has(stop))
    == before.filter(stop => mailboxes.has(stop))

  match grip {
    :corner(index) if is_click(from, to) => _ = sketch.stops.remove(index)
    :corner(index) => {
      corner = landing(moved(sketch.stops[index], from, to), sketch.stops, mailboxes)
      sketch.stops[index] = corner
    }
    :leg(index) => if not is_click(from, to) {
      corner = landing(to, sketch.stops, mailboxes)
      sketch.stops.insert(index, corner)
    }
  }
}

fn moved(corner: Point, from: Place, to: Place) -> Place {
  claim result.x - corner.x == to.x - from.x and result.y - corner.y == to.y - from.y

  Place { x: corner.x + to.x - from.x, y: corner.y + to.y - from.y }
}
