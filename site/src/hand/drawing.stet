// The Walk tool's Draw mode. A click takes the walk on to a point, and a drag along its trail.
import ../game
import ../hand { Gesture }
import ../rules/geometry { Place, Point, foot }
import ../rules/sketch { Sketch, target_of }

// A dragged walk gets a stop about this often.
const trail_spacing = 2 * foot

// The targets that the drag has passed through. It's empty when there's no drag.
var trail = List<Point>()

// Where a walk to the cursor would go.
live target = target_of(hand.cursor, game.current.mailboxes())

pub fn follow(gesture: Gesture) {
  match gesture {
    :press => @trail = [@target]
    :drag(_) => if @trail.last() is some(latest) and not latest.is_within(trail_spacing, @target) {
      @trail.push(@target)
    }
    :release(_) => {
      game.redraw(draft())
      @trail = []
    }
    :cancel => @trail = []
    :enter => hand.click(Place(hand.cursor))
  }
}

pub fn draft() -> Sketch {
  var sketch = copy game.current.sketch
  if not @trail.is_empty() {
    for point in @trail + [@target] { sketch.walk_to(point, game.current.mailboxes()) }
  }

  sketch
}
