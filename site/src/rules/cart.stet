// The cart's trial lines, and all that the player learns from them.
import ./crossing { Side, cuts_grass, leaves_at }
import ./geometry { Line, Place, Point, foot, yard_depth, yard_width }
import ./yard { Dog, count_barks }

pub data Roll { line: Line, barks: Size }

// How many more barks were heard than these dogs account for. It's negative if they'd make too
// many.
pub fn Roll.unexplained(self, dogs: [Dog]) -> Int { @barks - count_barks(dogs, @line) }

// Two points that are nearer than this don't show which way someone is aiming.
pub const shortest_aim = 2 * foot

pub fn are_apart(first: Place, second: Place) -> Bool {
  first.squared_distance(second) > shortest_aim * shortest_aim
}

// The line that passes through `first` and then `second`, from one fence to another. If they're on
// or beyond the same side of the fence, it runs along that side.
pub fn aim(first: Place, second: Place) -> Line? {
  spec run = second.x - first.x
  spec rise = second.y - first.y
  spec is_along_fence = any side: Side { side.is_reached_by(first) and side.is_reached_by(second) }

  // The cart starts where the drawn line comes into the yard, and stops where it leaves.
  claim if result is some(line) and not is_along_fence {
    leaves_at(line.from, second, first) and leaves_at(line.to, first, second)
  }

  // Beside one fence, it runs from post to post, if the aim goes more than two feet along it.
  claim every side: Side {
    if result is some(line) and side.is_reached_by(first) and side.is_reached_by(second) {
      line == side.fence() or Line { from: line.to, to: line.from } == side.fence()
    }
  }

  claim if is_along_fence {
    (result is none) == first.nearest_point().is_within(24, second.nearest_point())
  }

  // No roll is spent on a line that only meets a corner.
  claim if result is some(line) { line.from != line.to }

  // A line across the grass is refused only if the aim is too short, or both ends round to a
  // corner.
  claim if result is none and cuts_grass(first, second) and not is_along_fence {
    run * run + rise * rise <= 24 * 24 or any side: Side {
      leaves_at(side.fence().from, second, first) and leaves_at(side.fence().from, first, second)
    }
  }

  (near_first, near_second) = (first.nearest_point(), second.nearest_point())
  if are_on_one_side(near_first, near_second) {
    line_through(Place(near_first), Place(near_second))
  } else {
    line_through(first, second)
  }
}

fn are_on_one_side(first: Point, second: Point) -> Bool {
  (first.x == second.x and (first.x == 0 or first.x == yard_width))
    or (first.y == second.y and (first.y == 0 or first.y == yard_depth))
}

fn line_through(first: Place, second: Place) -> Line? {
  if not are_apart(first, second) { return none }
  line = Line { from: try way_out(second, first), to: try way_out(first, second) }

  // A line that only meets a corner has no length to roll along.
  if line.from == line.to { none } else { line }
}

// Where the line leaves the yard, unless it misses it.
fn way_out(from: Place, through: Place) -> Point? {
  claim if result is some(end) {
    leaves_at(end, from, through)
  } else {
    not cuts_grass(from, through)
  }

  (run, rise) = (through.x - from.x, through.y - from.y)
  fence_x = if run > 0 { yard_width } else { 0 }
  fence_y = if rise > 0 { yard_depth } else { 0 }
  if inch_of_fence(from.y * run + (fence_x - from.x) * rise, run, yard_depth) is some(y) {
    return Point { x: fence_x, y }
  }

  x = try inch_of_fence(from.x * rise + (fence_y - from.y) * run, rise, yard_width)
  Point { x, y: fence_y }
}

// The nearest inch to a fraction, if that's between 0 and the fence's length.
fn inch_of_fence(numerator: Int, denominator: Int, length: Int) -> Int? {
  (part, whole) = (if denominator < 0 { -numerator } else { numerator }, denominator.abs())
  if whole == 0 or part < 0 or part > length * whole { return none }
  (2 * part + whole) / (2 * whole)
}
