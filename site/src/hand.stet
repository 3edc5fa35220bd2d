// What the player's hand is doing on the yard. A drag changes nothing in the game until it's let
// go, so one that's interrupted can simply be forgotten.
import ./game
import ./rules/adjusting { adjust, is_click }
import ./rules/cart
import ./rules/geometry { Place, Point, foot, yard_depth, yard_width }
import ./rules/ring_grip { ring_grip_at }
import ./rules/walk_grip { walk_grip_at }
import ./rules/sketch { Sketch, target_of }

pub table Tool | title: Str {
  roll         | "Roll"
  mark         | "Mark"
  walk         | "Walk"
}

pub table WalkMode | title: Str {
  draw             | "Draw"
  adjust           | "Adjust"
}

// A dragged walk gets a stop about this often.
const trail_spacing = 2 * foot

pub var tool = Tool.roll
pub var walk_mode = WalkMode.draw
pub var is_using_keys = false

pub live is_adjusting = @tool == :walk and @walk_mode == :adjust

// Where the hand points. Aiming and adjusting go by this, even if it's beyond the fence.
var pointer = Place { x: yard_width / 2, y: yard_depth / 2 }

// Rings, walks and the keys stay inside the fence.
pub live cursor = @pointer.nearest_point()

// Where the drag began, if there is one.
var pressed_at: Place? = none

// Where a walk to the cursor would go.
live target = target_of(@cursor, game.current.mailboxes())

// The targets that the drag has passed through.
var trail = List<Point>()

// A line can also be made with two clicks, and this is the first.
var pin: Place? = none

pub live pivot = if @tool == :roll and game.current.can_roll() {
  @pin else @pressed_at
} else {
  none
}

pub live aimed_line = if @pivot is some(pivot) { cart.aim(pivot, @pointer) } else { none }

// A press that has moved this far is no click, even if its line misses the yard.
live is_real_drag = @pressed_at is some(start) and cart.are_apart(start, @pointer)

// What a drag has hold of, or would take hold of if it began here.
pub live ring_grip = if @tool == :mark {
  start = @pressed_at else @pointer
  ring_grip_at(start.nearest_point(), game.current.sketch.rings, game.current.address.street)
} else {
  none
}

// The same for the walk's corners and legs.
pub live walk_grip = if @is_adjusting {
  walk_grip_at(@pressed_at else @pointer, game.current.sketch, game.current.mailboxes())
} else {
  none
}

live is_adjusting_drag =
  @is_adjusting and @pressed_at is some(start) and not is_click(start, @pointer)

// Which of the draft's stops is in hand, or would be. A leg has none until it's dragged.
pub live held_corner = match @walk_grip {
  some(:corner(stop)) => some(stop)
  some(:leg(stop)) if @is_adjusting_drag => some(stop)
  else => none
}

// The sketch as it would be if the drag were let go now, except that a corner which is being
// clicked stays until then, since the click may yet become a drag.
pub live draft = if @is_adjusting and not @is_adjusting_drag {
  game.current.sketch
} else {
  with_drag(game.current.sketch)
}

fn with_drag(take sketch: Sketch) -> Sketch {
  start = @pressed_at else return sketch
  if @ring_grip is some(grip) { grip.drag(edit sketch, start.nearest_point(), @cursor) }
  if @is_adjusting {
    adjust(edit sketch, start, @pointer, game.current.mailboxes())
  } else if @tool == :walk {
    for point in @trail + [@target] { sketch.walk_to(point, game.current.mailboxes()) }
  }

  sketch
}

pub fn pick_up(next: Tool) {
  cancel()
  if next != @tool { @walk_mode = :draw }
  @tool = next
}

pub fn set_walk_mode(mode: WalkMode) {
  cancel()
  @walk_mode = mode
}

pub fn press(place: Place) {
  @pointer = place
  @pressed_at = place
  @trail = [@target]
}

pub fn move(place: Place) {
  @is_using_keys = false
  @pointer = place

  if @trail.last() is some(latest) and not latest.is_within(trail_spacing, @target) {
    @trail.push(@target)
  }

  // A real drag makes a line of its own, whatever was clicked before.
  if @is_real_drag { @pin = none }
}

pub fn release() {
  if @pressed_at is none { return }
  first_click = if @pin is none and not @is_real_drag { @pivot } else { none }
  if @aimed_line is some(line) {
    game.roll(line)
  } else {
    game.redraw(with_drag(game.current.sketch))
  }

  cancel()
  @pin = first_click
}

pub fn cancel() {
  @pressed_at = none
  @trail = []
  @pin = none
}

pub fn nudge(right: Int, down: Int) {
  move(Place(Point.nearest(F64(@cursor.x + right), F64(@cursor.y + down))))
  @is_using_keys = true
}

// A key clicks at the cursor. A ring, a corner or a leg needs a drag, so there one press takes hold
// and the next lets go.
pub fn use_tool() {
  @is_using_keys = true
  if @pressed_at is not none { return release() }

  // A line that's being aimed is rolled just as it shows.
  press(if @pin is none { Place(@cursor) } else { @pointer })
  if @ring_grip is none and @walk_grip is none { release() }
}
