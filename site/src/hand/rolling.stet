// The Roll tool. A drag or two clicks aim a line, and the cart rolls along it.
import ../game
import ../hand { Drag, Gesture }
import ../rules/cart
import ../rules/geometry { Place }

// This waits for the line's second click.
var first_click: Place? = none

// The point that the line turns about as it's aimed.
pub live pivot = if hand.mode == :roll and game.current.can_roll() {
  @first_click else hand.drag?.from
} else {
  none
}

pub live aimed_line = if @pivot is some(pivot) { cart.aim(pivot, hand.pointer) } else { none }

pub fn follow(gesture: Gesture) {
  match gesture {
    :press => {}

    // A real drag makes a line of its own, whatever was clicked before.
    :drag(drag) => if not is_click(drag) { @first_click = none }
    :release(drag) if @first_click is none and is_click(drag) => @first_click = @pivot
    :release(_) => {
      if @aimed_line is some(line) { game.roll(line) }
      @first_click = none
    }
    :cancel => @first_click = none

    // A line that's being aimed is rolled just as it shows, even from the sidewalk.
    :enter => hand.click(if @first_click is none { Place(hand.cursor) } else { hand.pointer })
  }
}

// A drag that's long enough to aim by is no click, even if its line misses the yard.
fn is_click(drag: Drag) -> Bool { not cart.are_apart(drag.from, drag.to) }
