// The Walk tool's Adjust mode. A drag moves a corner or bends a leg, and a click removes a corner.
import ../game
import ../hand { Drag, Gesture }
import ../rules/adjusting { adjust, is_click }
import ../rules/geometry { Place }
import ../rules/sketch { Sketch }
import ../rules/walk_grip { walk_grip_at }

// What the drag has hold of, or would take hold of if it began here.
pub live grip = if hand.mode == :adjust {
  walk_grip_at(hand.start, game.current.sketch, game.current.mailboxes())
} else {
  none
}

// The drag, once it's too long to be a click.
live real_drag = if hand.drag is some(drag) and not is_click(drag.from, drag.to) {
  some(drag)
} else {
  none
}

// Which of the draft's stops is in hand, or would be. A leg has none until it's dragged.
pub live held_corner = match @grip {
  some(:corner(stop)) => some(stop)
  some(:leg(stop)) if @real_drag is not none => some(stop)
  else => none
}

pub fn follow(gesture: Gesture) {
  match gesture {
    :press | :drag(_) | :cancel => {}
    :release(drag) => game.redraw(adjusted_by(drag))

    // This keeps hold until the next Enter, if there's anything to hold.
    :enter => {
      hand.press(Place(hand.cursor))
      if @grip is none { hand.release() }
    }
  }
}

// A corner that's being clicked stays until it's let go, since the click may yet become a drag.
pub fn draft() -> Sketch {
  if @real_drag is some(drag) { adjusted_by(drag) } else { game.current.sketch }
}

fn adjusted_by(drag: Drag) -> Sketch {
  var sketch = copy game.current.sketch
  adjust(edit sketch, drag.from, drag.to, game.current.mailboxes())
  sketch
}
