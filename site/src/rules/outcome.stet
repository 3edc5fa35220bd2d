// What comes of a sketch when it meets the real dogs.
import ./geometry { Line, Point, foot }
import ./lengths { Step, steps_add }
import ./sketch { Sketch }
import ./street { Address }
import ./yard { Dog, Yard, reaching_is_crowding }

// How many legs of the walk are finished before a dog gets to the carrier.
pub fn safe_legs(sketch: Sketch, dogs: [Dog]) -> Size {
  claim result <= sketch.stops.size

  // The carrier never gets through a dog's circle, and is never stopped outside one.
  claim every stop in 0..result {
    every dog in dogs { not dog.reaches(sketch.leg(stop)) }
  }

  claim if result < sketch.stops.size {
    any dog in dogs { dog.reaches(sketch.leg(result)) }
  }

  for stop in 0..sketch.stops.size {
    if dogs.any(dog => dog.reaches(sketch.leg(stop))) { return stop }
  }

  sketch.stops.size
}

// Every yard can be won, by walking the route that it was kept for.
pub proof fn the_safe_route_wins(yard: Yard, sketch: Sketch) {
  require sketch.stops == yard.safe_route[1..]
  claim safe_legs(sketch, yard.dogs) == sketch.stops.size

  stop = safe_legs(sketch, yard.dogs)
  if stop < sketch.stops.size {
    leg = sketch.leg(stop)
    prove every dog in yard.dogs { not dog.reaches(leg) } by { reaching_is_crowding(dog, leg) }
  }
}

// A ring locates a dog if its stake and its rope are each right to within this much.
pub const tolerance = 3 * foot

pub fn locates(ring: Dog, dog: Dog) -> Bool {
  spec x = ring.stake.x - dog.stake.x
  spec y = ring.stake.y - dog.stake.y

  claim result == (x * x + y * y <= 36 * 36 and dog.rope - 36 <= ring.rope <= dog.rope + 36)

  ring.stake.is_within(tolerance, dog.stake) and (ring.rope - dog.rope).abs() <= tolerance
}

// Nobody gets credit for two dogs by putting one ring between them.
pub proof fn a_ring_locates_one_dog(address: Address, ring: Dog, earlier: Size, later: Size) {
  spec dogs = address.lay_out().dogs

  require earlier < later < dogs.size

  claim not (locates(ring, dogs[earlier]) and locates(ring, dogs[later]))

  (one, middle, other) = (dogs[earlier].stake, ring.stake, dogs[later].stake)
  if locates(ring, dogs[earlier]) and locates(ring, dogs[later]) {
    steps_add(
      Step { x: one.x - middle.x, y: one.y - middle.y, limit: tolerance },
      Step { x: middle.x - other.x, y: middle.y - other.y, limit: tolerance },
    )
  }
}

pub data Outcome { is_caught: Bool, delivered: List<Point>, located: List<Dog> }

pub fn judge(sketch: Sketch, yard: Yard) -> Outcome {
  claim result.is_caught == any stop in 0..sketch.stops.size {
    any dog in yard.dogs { dog.reaches(sketch.leg(stop)) }
  }

  claim every mailbox: Point {
    result.delivered.has(mailbox)
      == (yard.mailboxes.has(mailbox) and sketch.stops[..safe_legs(sketch, yard.dogs)].has(mailbox))
  }

  claim every dog: Dog {
    result.located.has(dog)
      == (yard.dogs.has(dog) and any ring in sketch.rings { locates(ring, dog) })
  }

  // The report and the stamps go by these sizes, so nothing may be listed twice.
  claim result.located.size == yard.dogs.count(dog => result.located.has(dog))
  claim result.delivered.size == yard.mailboxes.count(mailbox => result.delivered.has(mailbox))

  reached = sketch.stops[..safe_legs(sketch, yard.dogs)]
  Outcome {
    is_caught: reached.size < sketch.stops.size,
    delivered: yard.mailboxes.filter(mailbox => reached.has(mailbox)),
    located: yard.dogs.filter(dog => sketch.rings.any(ring => locates(ring, dog))),
  }
}
