// The proof that `Circle.touches` means what it says: a circle touches a line exactly when some
// point of the line is in the circle. Barks, bites and safe routes all rest on that one function.
import ./geometry { Circle, Line }

// Whether the point that's `part / whole` of the way along the line is in the circle. This is
// Pythagoras, with both sides multiplied by `whole` squared to clear the fraction.
pub spec fn holds_point(circle: Circle, line: Line, part: Int, whole: Int) -> Bool {
  (run, rise) = (line.to.x - line.from.x, line.to.y - line.from.y)
  (x, y) = (circle.center.x - line.from.x, circle.center.y - line.from.y)
  0 <= part <= whole
    and whole > 0
    and gap(x, y, run, rise, part, whole) <= whole * whole * (circle.radius * circle.radius)
}

// The scaled, squared distance from (x, y) to that point, on a line from (0, 0) to (run, rise).
pub spec fn gap(x: Int, y: Int, run: Int, rise: Int, part: Int, whole: Int) -> Int {
  (whole * x - part * run) * (whole * x - part * run)
    + (whole * y - part * rise) * (whole * y - part * rise)
}

// How far along the line its nearest point to the center is, as a `part` and a `whole`.
pub spec fn nearest_fraction(circle: Circle, line: Line) -> (Int, Int) {
  opaque

  (run, rise) = (line.to.x - line.from.x, line.to.y - line.from.y)
  along = (circle.center.x - line.from.x) * run + (circle.center.y - line.from.y) * rise
  length = run * run + rise * rise
  if along <= 0 { (0, 1) } else if along >= length { (1, 1) } else { (along, length) }
}

pub proof fn a_touch_has_a_point(circle: Circle, line: Line) {
  require circle.touches(line)
  claim holds_point(
    circle,
    line,
    nearest_fraction(circle, line).0,
    nearest_fraction(circle, line).1,
  )
  claim any whole: Int {
    any part: Int { holds_point(circle, line, part, whole) }
  }

  (run, rise) = (line.to.x - line.from.x, line.to.y - line.from.y)
  (x, y) = (circle.center.x - line.from.x, circle.center.y - line.from.y)
  (along, length) = (x * run + y * rise, run * run + rise * rise)
  if along <= 0 {
    // The center is behind the start, so the point is the start.
    prove holds_point(circle, line, 0, 1)
  } else if along >= length {
    // The center is beyond the end, so the point is the end.
    prove holds_point(circle, line, 1, 1)
  } else {
    foot_is_inside(x, y, run, rise, circle.radius * circle.radius)

    // Between the ends, the point is the foot of the perpendicular from the center.
    prove holds_point(circle, line, along, length)
  }
}

pub proof fn a_point_makes_a_touch(circle: Circle, line: Line, part: Int, whole: Int) {
  require holds_point(circle, line, part, whole)
  claim circle.touches(line)

  (run, rise) = (line.to.x - line.from.x, line.to.y - line.from.y)
  (x, y) = (circle.center.x - line.from.x, circle.center.y - line.from.y)
  (along, length) = (x * run + y * rise, run * run + rise * rise)
  reach = circle.radius * circle.radius
  if along <= 0 {
    start_is_nearest(x, y, run, rise, reach, part, whole)
  } else if along >= length {
    // The far end is the start of the same line, taken backward.
    start_is_nearest(x - run, y - rise, -run, -rise, reach, whole - part, whole)
  } else {
    foot_is_nearest(x, y, run, rise, reach, part, whole)
  }
}

// In the lemmas below, `reach` is the radius squared, and `length` is the line's length squared.
proof fn foot_is_inside(x: Int, y: Int, run: Int, rise: Int, reach: Int) {
  spec length = run * run + rise * rise
  spec aside = x * rise - y * run

  require aside * aside <= reach * length

  claim gap(x, y, run, rise, x * run + y * rise, length) <= length * length * reach
}

proof fn start_is_nearest(x: Int, y: Int, run: Int, rise: Int, reach: Int, part: Int, whole: Int) {
  require part >= 0 and whole > 0 and x * run + y * rise <= 0
  require gap(x, y, run, rise, part, whole) <= whole * whole * reach
  claim x * x + y * y <= reach
}

proof fn foot_is_nearest(x: Int, y: Int, run: Int, rise: Int, reach: Int, part: Int, whole: Int) {
  spec length = run * run + rise * rise
  spec aside = x * rise - y * run

  require whole > 0 and gap(x, y, run, rise, part, whole) <= whole * whole * reach

  claim aside * aside <= reach * length

  past_foot = part * length - whole * (x * run + y * rise)

  // The distance to any point has a part across the line, and a part along it from the foot.
  prove gap(x, y, run, rise, part, whole) * length
    == whole * whole * (aside * aside) + past_foot * past_foot
  mul_monotonic(gap(x, y, run, rise, part, whole), whole * whole * reach, length)
  prove past_foot * past_foot >= 0
}
