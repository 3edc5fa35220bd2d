// Where the carrier and the dogs are as the walk plays out. The rules have already decided how it
// ends, so the floats here only say where to draw things.
import ../rules/geometry { Line, yard_depth, yard_width }
import ../rules/outcome { safe_legs }
import ../rules/sketch { Sketch }
import ../rules/yard { Dog, gate }
import ./frame { Spot }

// The corners stop short if a dog catches the carrier, and `catcher` is then that dog's position.
pub data Journey { corners: List<Spot>, catcher: Int? = none }

pub fn Journey.new(sketch: Sketch, dogs: [Dog]) -> Journey {
  spec safe_count = safe_legs(sketch, dogs)

  // The headline blames a dog only if the carrier is caught, and it's one that reaches that leg.
  claim (result.catcher is none) == (safe_count == sketch.stops.size)
  claim if result.catcher is some(index) { dogs[index].reaches(sketch.leg(safe_count)) }

  safe = safe_legs(sketch, dogs)
  corners = [Spot(gate)] + sketch.stops[..safe].map(stop => Spot(stop))
  if safe == sketch.stops.size { return Journey { corners } }

  leg = sketch.leg(safe)
  in_reach = dogs.filter(dog => dog.reaches(leg))
  first = in_reach.min_by(dog => entry(leg, dog)) else panic("a dog ended the walk")
  Journey { corners: corners + [Spot.along(leg, entry(leg, first))], catcher: dogs.find(first) }
}

// How far along a leg it first comes into the dog's circle, from 0 to 1.
fn entry(leg: Line, dog: Dog) -> F64 {
  if leg.from.is_within(dog.rope, dog.stake) { return 0.0 }

  squared_length = leg.from.squared_distance(leg.to)
  along = (dog.stake.x - leg.from.x) * (leg.to.x - leg.from.x)
    + (dog.stake.y - leg.from.y) * (leg.to.y - leg.from.y)
  outside = leg.from.squared_distance(dog.stake) - dog.rope * dog.rope
  (F64(along) - F64(along * along - squared_length * outside).sqrt()) / F64(squared_length)
}

pub fn Journey.length(self) -> F64 {
  var length = 0.0
  for i in 1..@corners.size { length += @corners[i - 1].distance(@corners[i]) }
  length
}

// The corners that are passed in this part of the journey, and then where the carrier has got to.
pub fn Journey.so_far(self, fraction: F64) -> List<Spot> {
  if fraction >= 1.0 { return @corners }

  var left = fraction * @length()
  for i in 1..@corners.size {
    length = @corners[i - 1].distance(@corners[i])
    if left < length {
      return @corners[..i] + [@corners[i - 1].toward(@corners[i], left / length)]
    }

    left -= length
  }

  @corners
}

// A dog stirs when the carrier is this far outside its circle, and then strains at its rope.
const stirs_at = 170.0
const strains_at = 70.0

pub fn is_straining(dog: Dog, carrier: Spot) -> Bool {
  Spot(dog.stake).distance(carrier) <= F64(dog.rope) + strains_at
}

// A dog runs toward the carrier, as far as its rope allows.
pub fn dog_spot(dog: Dog, carrier: Spot) -> Spot {
  (stake, rope) = (Spot(dog.stake), F64(dog.rope))
  distance = max(stake.distance(carrier), rope)
  eagerness = ((rope + stirs_at - distance) / (stirs_at - strains_at)).clamp(0.8, 1.0)
  stake.toward(carrier, eagerness * rope / distance)
}
