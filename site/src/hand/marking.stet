// The Mark tool. A drag makes a ring, moves one or stretches one.
import ../game
import ../hand { Gesture }
import ../rules/geometry { Place }
import ../rules/ring_grip { ring_grip_at }
import ../rules/sketch { Sketch }

// What the drag has hold of, or would take hold of if it began here.
pub live grip = if hand.mode == :mark {
  ring_grip_at(hand.start.nearest_point(), game.current.sketch.rings, game.current.address.street)
} else {
  none
}

pub fn follow(gesture: Gesture) {
  match gesture {
    :press | :drag(_) | :cancel => {}
    :release(_) => game.redraw(draft())

    // This keeps hold until the next Enter, if there's anything to hold.
    :enter => {
      hand.press(Place(hand.cursor))
      if @grip is none { hand.release() }
    }
  }
}

pub fn draft() -> Sketch {
  var sketch = copy game.current.sketch
  if hand.drag is some(drag) and @grip is some(grip) {
    grip.drag(edit sketch, drag.from.nearest_point(), drag.to.nearest_point())
  }

  sketch
}
