// A press on a button can put Set off in its place, by changing the panel, closing a dialog or
// scrolling. This tells the second of two presses from one that's meant for Set off.
import browser

// A place in the window, in pixels from its top left corner.
data Pixel { x: F64, y: F64 }

data Press { at: Pixel, ended: MonotonicTime }

const most_time_apart = 2s

// A finger never lands twice on just the same pixel.
const most_pixels_apart = 24.0

// The Set off button has to have this id, by which a press on it is told from one on any other.
pub const set_off_id = "set-off"

// A press outside a dialog closes it, and counts as one on the dialog.
const other_buttons = "button:not(#{set_off_id}), dialog, [role=option]"

// Where the press that's under way began.
var pressed_at: Pixel? = none

// The last press on one of the other buttons, until there's one that's later or elsewhere.
var first: Press? = none

// Setting off takes one of these, so nothing can do it without asking.
pub check Deliberate {}

// This is none if the click that's being handled is the second of two presses.
pub fn deliberate() -> Deliberate? {
  if @first is none { Deliberate {} } else { none }
}

// The window hears each press before its button does, even in a dialog.
pub fn listen() {
  window.on_pointerdown(event => begin(event), capture: true)
  window.on_click(click => end(click), capture: true)
}

fn begin(event: MouseEvent) {
  at = Pixel { x: event.client_x, y: event.client_y }
  @pressed_at = at
  if @first is some(first) and not first.is_repeated_at(at, Clock.monotonic()) { @first = none }
}

fn Press.is_repeated_at(self, at: Pixel, now: MonotonicTime) -> Bool {
  now - @ended <= most_time_apart and (at.x - @at.x).hypot(at.y - @at.y) <= most_pixels_apart
}

fn end(click: MouseEvent) {
  match @pressed_at.take() {
    some(at) if click.detail > 0 => {
      if click.target?.as<Element>()?.closest(other_buttons) is not none {
        @first = Press { at, ended: Clock.monotonic() }
      }
    }

    // Keys and screen readers go to a button by its name, and not by its place.
    else => @first = none
  }
}
