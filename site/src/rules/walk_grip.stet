// Which corner or leg of the walk a press takes hold of.
import ./geometry { Circle, Line, Place, Point }
import ./sketch { Sketch }

// The numbers are positions in the sketch's list of stops. A leg has that of the stop at its end.
pub type WalkGrip = corner(Size) | leg(Size)

// How near a press has to be, in inches.
const slack = 20

// A squared distance of `part / whole`. It's kept as a fraction so that a tie is exact, as it has
// to be where a walk goes out and back along one line.
data Gap { part: Int, whole: Int } where whole > 0

fn Gap.is_in_reach(self) -> Bool {
  claim result == (@part <= 20 * 20 * @whole)

  @part <= slack * slack * @whole
}

fn Gap.is_at_most(self, other: Gap) -> Bool { @part * other.whole <= other.part * @whole }

fn gap_to_point(place: Place, point: Point) -> Gap {
  Gap { part: place.squared_distance(Place(point)), whole: 1 }
}

// The leg's nearest point is one of its ends, or else the foot of the perpendicular.
fn gap_to_leg(place: Place, leg: Line) -> Gap {
  // On the grass, this agrees with the test for touching, which touching.stet proves right.
  claim every circle: Circle {
    if Place(circle.center) == place {
      circle.touches(leg) == (result.part <= circle.radius * circle.radius * result.whole)
    }
  }

  (run, rise) = (leg.to.x - leg.from.x, leg.to.y - leg.from.y)
  (x, y) = (place.x - leg.from.x, place.y - leg.from.y)
  squared_length = run * run + rise * rise
  along = x * run + y * rise
  aside = x * rise - y * run

  if along <= 0 { return gap_to_point(place, leg.from) }
  if along >= squared_length { return gap_to_point(place, leg.to) }
  Gap { part: aside * aside, whole: squared_length }
}

// Whether the gap at `chosen` is in reach, no other is smaller, and no later one is as small.
spec fn is_nearest(chosen: Size, gaps: [Gap?]) -> Bool {
  gaps.get(chosen) is some(some(best)) and best.is_in_reach() and every i in 0..gaps.size {
    if gaps[i] is some(other) and other.is_in_reach() {
      best.is_at_most(other) and (i <= chosen or not other.is_at_most(best))
    }
  }
}

spec fn are_out_of_reach(gaps: [Gap?]) -> Bool {
  every gap in gaps {
    if gap is some(found) { not found.is_in_reach() }
  }
}

fn nearest(gaps: [Gap?]) -> Size? {
  claim if result is some(chosen) { is_nearest(chosen, gaps) } else { are_out_of_reach(gaps) }

  var best: (Size, Gap)? = none
  for i, candidate in gaps {
    invariant if best is some((chosen, least)) {
      is_nearest(chosen, gaps[..i]) and gaps[chosen] == least
    } else {
      are_out_of_reach(gaps[..i])
    }

    gap = candidate else continue
    if not gap.is_in_reach() { continue }
    if best is some((_, least)) and not gap.is_at_most(least) { continue }
    best = (i, gap)
  }

  (try best).0
}

// A stop at a mailbox isn't a corner, so it has no gap.
fn corner_gaps(place: Place, sketch: Sketch, mailboxes: [Point]) -> List<Gap?> {
  sketch.stops.map(stop => if mailboxes.has(stop) { none } else { some(gap_to_point(place, stop)) })
}

fn leg_gaps(place: Place, sketch: Sketch) -> List<Gap?> {
  sketch.legs().map(leg => some(gap_to_leg(place, leg)))
}

// The nearest corner that's in reach, or else the nearest leg. The later one wins a tie.
pub fn walk_grip_at(place: Place, sketch: Sketch, mailboxes: [Point]) -> WalkGrip? {
  spec corners = corner_gaps(place, sketch, mailboxes)
  spec legs = leg_gaps(place, sketch)

  claim match result {
    some(:corner(stop)) => is_nearest(stop, corners)
    some(:leg(stop)) => are_out_of_reach(corners) and is_nearest(stop, legs)
    none => are_out_of_reach(corners) and are_out_of_reach(legs)
  }

  claim if result is some(:corner(stop)) {
    stop < sketch.stops.size and not mailboxes.has(sketch.stops[stop])
  }

  claim if result is some(:leg(stop)) { stop < sketch.stops.size }

  if nearest(corner_gaps(place, sketch, mailboxes)) is some(stop) { return :corner(stop) }
  :leg(try nearest(leg_gaps(place, sketch)))
}
