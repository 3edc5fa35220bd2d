// Which of the mouse, the pen and the fingers gets to move the hand. Only the main button draws,
// and a second finger calls off the drag, so that a pinch changes nothing.
import browser
import ./hand
import ./picture/frame
import ./rules/geometry { Place }

// Only the first pointer that's down draws.
var held_pointer: Int? = none

// After a second finger has landed, no finger draws until one lands alone.
var is_pinching = false

// The window hears a finger before the yard does, and also one that has just missed the yard. A
// finger is primary only if no other was down when it landed.
pub fn watch_for_pinches() {
  window.on_pointerdown(event => {
    @is_pinching = event.pointer_type == "touch" and not event.is_primary
    if @is_pinching {
      @held_pointer = none
      hand.cancel()
    }
  }, capture: true)
}

pub fn press(event: PointerEvent) {
  if event.button != 0 or not may_draw(event) { return }
  @held_pointer = event.id
  hand.press(place_under(event))
}

pub fn move(event: PointerEvent) {
  if may_draw(event) { hand.move(place_under(event)) }
}

pub fn lift(event: PointerEvent, is_interrupted: Bool = false) {
  if @held_pointer != event.id { return }
  @held_pointer = none
  if is_interrupted { hand.cancel() } else { hand.release() }
}

fn may_draw(event: PointerEvent) -> Bool {
  (@held_pointer else event.id) == event.id and not (event.touch and @is_pinching)
}

fn place_under(event: PointerEvent) -> Place {
  scale = F64(frame.width) / event.width
  Place { x: inches_past_fence(event.x, scale), y: inches_past_fence(event.y, scale) }
}

fn inches_past_fence(pixels: F64, scale: F64) -> Int {
  (pixels * scale - F64(frame.sidewalk)).round().to_int() else panic("the board has a width")
}
