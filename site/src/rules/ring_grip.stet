// How a drag takes hold of a ring, and what it then does to the sketch.
import ./geometry { Place, Point }
import ./sketch { Sketch }
import ./street { Street }
import ./yard { Dog, Rope, longest_rope, shortest_rope }

// The numbers are positions in the sketch's list of rings.
pub type RingGrip = new_ring(usual_rope: Rope) | stake(Int) | rim(Int)

// How near a press has to be to a stake or a rim. It's generous, for fingers.
const slack = 20.0

// There's nothing to grip in open grass once every dog has a ring.
pub fn ring_grip_at(point: Point, rings: [Dog], street: Street) -> RingGrip? {
  claim if result is some(:new_ring(_)) { rings.size < street.dogs }

  by_stake = least(rings, ring => ring.stake.distance(point), below: slack)
  if by_stake is some(index) { return :stake(index) }

  by_rim = least(rings, ring => past_rim(ring, point).abs(), below: slack)
  if by_rim is some(index) { return :rim(index) }

  inside = least(rings, ring => past_rim(ring, point))
  if inside is some(index) { return :stake(index) }

  if rings.size >= street.dogs { return none }
  :new_ring((street.shortest + street.longest) / 2)
}

fn past_rim(ring: Dog, point: Point) -> F64 { ring.stake.distance(point) - F64(ring.rope) }

fn least(rings: [Dog], measure: fn(Dog) -> F64, below: F64 = 0.0) -> Int? {
  best = try rings.min_by(measure)
  if measure(best) < below { rings.find(best) } else { none }
}

pub fn RingGrip.drag(self, edit sketch: Sketch, from: Point, to: Point) {
  claim sketch.rings.size == old sketch.rings.size + (if self is :new_ring(_) { 1 } else { 0 })
  claim sketch.stops == old sketch.stops

  match self {
    :new_ring(usual_rope) => {
      length = from.distance(to)
      sketch.rings.push(Dog {
        stake: from,
        rope: if length < slack { usual_rope } else { nearest_rope(length) },
      })
    }
    :stake(index) => {
      edit ring = sketch.rings[index]
      moved = Place { x: ring.stake.x + to.x - from.x, y: ring.stake.y + to.y - from.y }
      ring.stake = moved.nearest_point()
    }
    :rim(index) => {
      edit ring = sketch.rings[index]
      ring.rope = nearest_rope(ring.stake.distance(to) - past_rim(ring, from))
    }
  }
}

fn nearest_rope(length: F64) -> Rope { length.round().to_int_clamped(shortest_rope, longest_rope) }
