// What the player's hand is doing on the yard. A drag changes nothing in the game until it's let
// go, so one that's interrupted can simply be forgotten.
import ./game
import ./rules/cart
import ./rules/geometry { Line, Point }

var cursor = Point { x: 360, y: 300 }

// Where the drag began, if there is one.
var pressed_at: Point? = none

// A line can also be made with two clicks, and this is the first.
var pin: Point? = none

pub live pivot = @pin else @pressed_at
pub live aimed_line = aim_from(@pivot)

fn aim_from(point: Point?) -> Line? { cart.aim(try point, @cursor) }

pub fn press(point: Point) {
  @cursor = point
  if game.current.can_roll() { @pressed_at = point }
}

pub fn move(point: Point) {
  @cursor = point

  // A real drag makes a line of its own, whatever was clicked before.
  if aim_from(@pressed_at) is not none { @pin = none }
}

pub fn release() {
  start = @pressed_at else return
  is_first_click = @pin is none and @aimed_line is none
  if @aimed_line is some(line) { game.roll(line) }
  cancel()
  if is_first_click { @pin = start }
}

pub fn cancel() {
  @pressed_at = none
  @pin = none
}
