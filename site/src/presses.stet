// A press on a button can put Set off in its place, by changing the panel, closing a dialog or
// scrolling. This tells the second of two presses from one that's meant for Set off.
import browser
import ./picture/frame { Spot }

// The spot is in pixels from the window's corner.
data Press { spot: Spot, ended: MonotonicTime }

const most_time_apart = 2s

// A finger never lands twice on just the same pixel.
const most_pixels_apart = 24.0

// A press outside a dialog closes it, and counts as one on the dialog.
const other_buttons = "button:not(#set-off), dialog, [role=option]"

// Where the press that's under way began.
var pressed_at: Spot? = none

// The last press on one of the other buttons, until there's one that's later or elsewhere.
var first: Press? = none

// Setting off takes one of these, so nothing can do it without asking.
pub check Deliberate {}

// This is none if the click that's being handled is the second of two presses.
pub fn deliberate() -> Deliberate? {
  if @first is none { Deliberate {} } else { none }
}

// The window hears each press before its button does, even in a dialog.
pub fn listen() {
  window.on_pointerdown(event => begin(event), capture: true)
  window.on_click(click => end(click), capture: true)
}

fn begin(event: MouseEvent) {
  spot = Spot { x: event.client_x, y: event.client_y }
  @pressed_at = spot
  if @first is some(first) and not first.is_repeated_at(spot, Clock.monotonic()) { @first = none }
}

fn Press.is_repeated_at(self, spot: Spot, now: MonotonicTime) -> Bool {
  now - @ended <= most_time_apart and spot.distance(@spot) <= most_pixels_apart
}

fn end(click: MouseEvent) {
  match @pressed_at.take() {
    some(spot) if click.detail > 0 => {
      if click.target?.as<Element>()?.closest(other_buttons) is not none {
        @first = Press { spot, ended: Clock.monotonic() }
      }
    }

    // Keys and screen readers go to a button by its name, and not by its place.
    else => @first = none
  }
}
