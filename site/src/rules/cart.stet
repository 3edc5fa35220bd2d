// The cart's trial lines, and all that the player learns from them.
import ./geometry { Line, Point, foot, yard_depth, yard_width }
import ./yard { Dog, count_barks }

pub data Roll { line: Line, barks: Size }

// How many more barks were heard than these dogs account for. It's negative if they'd make too
// many.
pub fn Roll.unexplained(self, dogs: [Dog]) -> Int { @barks - count_barks(dogs, @line) }

// Two points that are nearer than this don't show which way someone is aiming.
pub const shortest_aim = 2 * foot

// The line that passes through `first` and then `second`, from one fence to another.
pub fn aim(first: Point, second: Point) -> Line? {
  if first.is_within(shortest_aim, second) { return none }
  Line { from: on_to_fence(second, first), to: on_to_fence(first, second) }
}

fn on_to_fence(from: Point, through: Point) -> Point {
  (run, rise) = (through.x - from.x, through.y - from.y)
  steps = min(steps_to_fence(from.x, run, yard_width), steps_to_fence(from.y, rise, yard_depth))
  Point.nearest(F64(from.x) + steps * F64(run), F64(from.y) + steps * F64(rise))
}

fn steps_to_fence(position: Int, step: Int, far_fence: Int) -> F64 {
  if step == 0 { return F64.infinity() }
  F64((if step > 0 { far_fence } else { 0 }) - position) / F64(step)
}
