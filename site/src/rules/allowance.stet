// How long an Express walk may be. That hints at the dogs, so it's worked out from the whole yard,
// which the page isn't given until the carrier sets off.
import ./geometry { foot }
import ./sketch { Sketch, target_of }
import ./yard { Yard }

pub const leeway = 5 * foot

// The walk that clicking the safe route's corners draws. It can be longer than the route, since it
// steps aside to the mailboxes that it passes.
pub fn safe_walk(yard: Yard) -> Sketch {
  var sketch = Sketch {}
  for corner in yard.safe_route[1..] {
    sketch.walk_to(target_of(corner, yard.mailboxes), yard.mailboxes)
  }

  sketch
}

pub fn allowance(yard: Yard) -> Int {
  claim result == safe_walk(yard).length() + 60

  safe_walk(yard).length() + leeway
}
