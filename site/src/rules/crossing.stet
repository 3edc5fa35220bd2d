// Where an endless line meets the fence, for the claims about aiming. No code uses this.
import ./geometry { Line, Place, Point, yard_depth, yard_width }

const top_left = Point { x: 0, y: 0 }
const top_right = Point { x: yard_width, y: 0 }
const bottom_right = Point { x: yard_width, y: yard_depth }
const bottom_left = Point { x: 0, y: yard_depth }

pub type Side = top | right | bottom | left

// The fence runs clockwise.
pub spec fn Side.fence(self) -> Line {
  match self {
    :top => Line { from: top_left, to: top_right }
    :right => Line { from: top_right, to: bottom_right }
    :bottom => Line { from: bottom_right, to: bottom_left }
    :left => Line { from: bottom_left, to: top_left }
  }
}

// Whether the place is on this side of the fence, or beyond it.
pub spec fn Side.is_reached_by(self, place: Place) -> Bool {
  match self {
    :top => place.y <= 0
    :right => place.x >= yard_width
    :bottom => place.y >= yard_depth
    :left => place.x <= 0
  }
}

// This is in proportion to how far the point is to the right of the line, and negative on its left.
spec fn rightward(point: Point, from: Place, through: Place) -> Int {
  (through.x - from.x) * (point.y - from.y) - (through.y - from.y) * (point.x - from.x)
}

// Whether the line has a corner of the yard on each hand.
pub spec fn cuts_grass(from: Place, through: Place) -> Bool {
  (any side: Side { rightward(side.fence().from, from, through) < 0 })
    and any side: Side { rightward(side.fence().from, from, through) > 0 }
}

// Whether the line goes out through a side that `end` is on, within half an inch of `end`.
pub spec fn leaves_at(end: Point, from: Place, through: Place) -> Bool {
  any side: Side {
    first_post = rightward(side.fence().from, from, through)
    last_post = rightward(side.fence().to, from, through)
    length = if side is :top | :bottom { yard_width } else { yard_depth }

    // `rightward` grows evenly from post to post, and is 0 where the line crosses.
    side.is_reached_by(Place(end))
      and first_post <= 0 <= last_post
      and first_post < last_post
      and 2 * length * rightward(end, from, through).abs() <= last_post - first_post
  }
}
