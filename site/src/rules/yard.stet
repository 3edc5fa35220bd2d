// A yard has dogs and mailboxes. There's no way to make one without a wide, safe route that reaches
// every mailbox, and no way to change one once it's made.
import ./geometry { Circle, Line, Point, foot, yard_depth, yard_width }

// The room that a comfortable route has on each side, so that it's four feet wide in all.
pub const elbow_room = 2 * foot

// Every walk starts here, just inside the gate.
pub const gate = Point { x: yard_width / 2, y: yard_depth - elbow_room }

pub const shortest_rope = 3 * foot
pub const longest_rope = 15 * foot
pub type Rope = Int where shortest_rope <= it <= longest_rope

pub data Dog { stake: Point, rope: Rope }

pub fn Dog.reaches(self, line: Line) -> Bool {
  Circle { center: @stake, radius: @rope }.touches(line)
}

// Whether the dog can come within elbow room of the line.
pub fn Dog.crowds(self, line: Line) -> Bool {
  // The page promises two feet, so a change to `elbow_room` has to be a deliberate one.
  claim result == Circle { center: @stake, radius: @rope + 24 }.touches(line)

  Circle { center: @stake, radius: @rope + elbow_room }.touches(line)
}

// The same for a place to stand, such as the gate or a mailbox.
pub fn Dog.crowds_point(self, point: Point) -> Bool {
  spec x = point.x - @stake.x
  spec y = point.y - @stake.y

  // Other claims call this too, so this one shares no helper or constant with the code.
  claim result == (x * x + y * y <= (@rope + 24) * (@rope + 24))

  point.is_within(@rope + elbow_room, @stake)
}

pub proof fn reaching_is_crowding(dog: Dog, line: Line) {
  claim if dog.reaches(line) { dog.crowds(line) }

  wider = dog.rope + elbow_room
  mul_monotonic(dog.rope * dog.rope, wider * wider, line.to.squared_distance(line.from))
}

pub type Yard {
  pub readonly dogs: List<Dog>,
  pub readonly mailboxes: List<Point>,
  pub readonly safe_route: List<Point>,
}
  claim @safe_route.first() == gate
  claim every mailbox in @mailboxes { @safe_route.has(mailbox) }
  claim every corner in @safe_route { is_clear_of_fence(corner) }
  claim every i in 1..@safe_route.size {
    every dog in @dogs {
      not dog.crowds(Line { from: @safe_route[i - 1], to: @safe_route[i] })
    }
  }

pub fn is_clear_of_fence(point: Point) -> Bool {
  claim result
    == (min(point.x, yard_width - point.x) >= 24 and min(point.y, yard_depth - point.y) >= 24)

  elbow_room <= point.x <= yard_width - elbow_room
    and elbow_room <= point.y <= yard_depth - elbow_room
}

pub fn is_comfortable(line: Line, dogs: [Dog]) -> Bool { dogs.all(dog => not dog.crowds(line)) }

// Keeps the yard only if the route is a good one. Whatever found the route needn't be trusted.
pub fn Yard.keep(
  take dogs: List<Dog>,
  take mailboxes: List<Point>,
  take route: List<Point>,
) -> Yard? {
  claim if result is some(yard) { yard.dogs == dogs and yard.mailboxes == mailboxes }

  // A good route is never turned down.
  claim (result is not none)
    == (route.first() == gate
      and (every mailbox in mailboxes { route.has(mailbox) })
      and (every corner in route { is_clear_of_fence(corner) })
      and every i in 1..route.size {
        every dog in dogs { not dog.crowds(Line { from: route[i - 1], to: route[i] }) }
      })

  if route.first() != gate or not route.all(is_clear_of_fence) { return none }
  if not mailboxes.all(mailbox => route.has(mailbox)) { return none }
  for i in 1..route.size {
    if not is_comfortable(Line { from: route[i - 1], to: route[i] }, dogs) { return none }
  }

  Yard { dogs, mailboxes, safe_route: route }
}

// How many of the dogs bark at a cart that rolls along the line.
pub fn count_barks(dogs: [Dog], line: Line) -> Size {
  claim result == dogs.count(dog => Circle { center: dog.stake, radius: dog.rope }.touches(line))
  claim result <= dogs.size

  // Silence never hides a dog.
  claim (result == 0) == every dog in dogs { not dog.reaches(line) }

  dogs.count(dog => dog.reaches(line))
}
