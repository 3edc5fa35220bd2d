// The streets of the round, and how the yard at each address is laid out. An address always has the
// same yard, so it's all that a link or a saved game needs to name.
import random { Rng }
import ./dice
import ./geometry { Line, Point, foot, yard_depth, yard_width }
import ./route { stride }
import ./yard { Dog, Rope, Yard, gate }

// A careful survey takes about `par` rolls.
pub table Street | title: Str | dogs: Size | mailboxes: Size | shortest: Rope | longest: Rope
    | par: Size {
  puppy   | "Puppy Lane"      | 1 | 2 | 8 * foot | 14 * foot | 10
  beagle  | "Beagle Row"      | 2 | 3 | 7 * foot | 12 * foot | 18
  terrier | "Terrier Terrace" | 3 | 3 | 5 * foot | 11 * foot | 26
  collie  | "Collie Crescent" | 4 | 4 | 5 * foot | 10 * foot | 34
  mastiff | "Mastiff Hill"    | 5 | 5 | 4 * foot | 10 * foot | 42
}

// The cart's wheels last for half as long again as par.
pub fn Street.most_rolls(self) -> Int { @par + @par / 2 }

pub fn Street.next(self) -> Street? { Street.all.get(Int(self) + 1) }

pub const last_house = 999
pub type HouseNumber = Int where 1 <= it <= last_house

pub data Address { street: Street, number: HouseNumber }

pub fn Address.title(self) -> Text { "{@number} {@street.title}" }

// Stakes are further apart than this, though their circles may overlap.
pub const stake_spacing = 13 * foot

const mailbox_spacing = 14 * foot

// Whether these are the dogs that the street's sign warns of, with room between their stakes.
pub spec fn Street.allows(self, dogs: [Dog]) -> Bool {
  dogs.size == @dogs
    and (every dog in dogs { @shortest <= dog.rope <= @longest })
    and every later in 0..dogs.size {
      every earlier in 0..later {
        not dogs[earlier].stake.is_within(stake_spacing, dogs[later].stake)
      }
    }
}

// Lays out yards at random until one can be kept.
pub fn Address.lay_out(self) -> Yard {
  claim @street.allows(result.dogs) and result.mailboxes.size == @street.mailboxes

  // It's always safe to step two feet aside to a mailbox.
  claim every mailbox in result.mailboxes {
    every dog in result.dogs { not dog.crowds_point(mailbox) }
  }

  // "How to play" gives that as a clue, and this too.
  claim every mailbox in result.mailboxes {
    any dog in result.dogs { dog.reaches(Line { from: gate, to: mailbox }) }
  }

  var rng = dice.for_yard(self)
  loop {
    dogs = place_dogs(@street, edit rng) else continue
    mailboxes = place_mailboxes(@street, dogs, edit rng) else continue
    safe_route = route.find(dogs, mailboxes) else continue
    return Yard.keep(dogs, mailboxes, safe_route) else continue
  }
}

// A circle may run into the fence, which closes the way round it, but most of it is in the yard.
pub fn fence_margin(rope: Rope) -> Int { rope * 3 / 4 }

pub fn Street.random_dog(self, edit rng: Rng) -> Dog {
  rope = rng.between(@shortest, @longest)
  margin = fence_margin(rope)
  x = rng.between(margin, yard_width - margin)
  y = rng.between(margin, yard_depth - margin)
  Dog { stake: Point { x, y }, rope }
}

fn place_dogs(street: Street, edit rng: Rng) -> List<Dog>? {
  claim if result is some(placed) { street.allows(placed) }

  var dogs = List<Dog>()
  for _ in 0..street.dogs {
    dog = street.random_dog(edit rng)
    if dog.crowds_point(gate) { return none }
    if dogs.any(other => other.stake.is_within(stake_spacing, dog.stake)) { return none }
    dogs.push(dog)
  }

  dogs
}

fn place_mailboxes(street: Street, dogs: [Dog], edit rng: Rng) -> List<Point>? {
  var mailboxes = List<Point>()
  for _ in 0..100 {
    x = rng.between(2, yard_width / stride - 2) * stride
    y = rng.between(3, yard_depth / stride - 2) * stride
    spot = Point { x, y }
    if mailboxes.any(other => other.is_within(mailbox_spacing, spot)) { continue }
    if suits_mailbox(spot, dogs) { mailboxes.push(spot) }
    if mailboxes.size == street.mailboxes { return mailboxes }
  }

  none
}

// There's room to stand at a mailbox, but a dog is always between it and the gate.
fn suits_mailbox(spot: Point, dogs: [Dog]) -> Bool {
  dogs.all(dog => not dog.crowds_point(spot))
    and dogs.any(dog => dog.reaches(Line { from: gate, to: spot }))
}
