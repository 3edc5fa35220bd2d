import ./geometry { Line, Place }
import ./outcome { locates }
import ./street { Address }
import ./visit { Visit }
import ./yard { count_barks }

fn random_line(edit rng: Rng) -> Line {
  loop {
    first = Place { x: rng.below(yard_width), y: rng.below(yard_depth) }
    return cart.aim(first, Place { x: rng.below(yard_width), y: rng.below(yard_depth) })
      else continue
  }
}

// How many pairs of hunches expect the same number of barks.
fn agreement(line: Line, hunches: [Hunch]) -> Int {
  counts = hunches.map(hunch => count_barks(hunch.dogs, line))
  counts.sum(barks => counts.count(other => other == barks))
}

fn dogs_shared(hunch: Hunch, dogs: [Dog]) -> Int {
  dogs.count(dog => hunch.dogs.any(ring => locates(ring, dog)))
}

// Plays as a careful person would, by rolling where the hunches differ, and then marking the most
// typical one. It returns how many dogs that locates.
fn survey(address: Address, rolls: Int) -> Int {
  var rng = random.new(address.number), visit = Visit(address)
  var hunches = List.filled_by(16, _ => Hunch.random(address.street, edit rng))
  for _ in 0..rolls {
    choices = List.filled_by(20, _ => random_line(edit rng))
    visit.roll(choices.min_by(line => agreement(line, hunches)) else panic("there are choices"))
    clues = Clues { street: address.street, mailboxes: visit.mailboxes(), rolls: visit.rolls }
    for edit hunch in hunches {
      for _ in 0..8 {
        hunch.rethink(clues, edit rng)
        if hunch.fits(clues.rolls) { break }
      }
    }
  }

  typical = hunches.max_by(hunch => hunches.sum(other => dogs_shared(hunch, other.dogs)))
  dogs_shared(typical else panic("there are hunches"), address.lay_out().dogs)
}

test "following the hunches locates every dog within par, at the first house of each street" {
  set_time_limit(120s)
  for street in Street.all {
    expect survey(Address { street, number: 1 }, street.par) == street.dogs
  }
}

test "with nothing to go on, hunches are spread over the yard, but keep off the mailboxes" {
  var rng = random.new(1)
  mailbox = Point { x: 360, y: 300 }
  var hunches = List.filled_by(30, _ => Hunch.random(:puppy, edit rng))
  for edit hunch in hunches {
    hunch.rethink(Clues { street: :puppy, mailboxes: [mailbox], rolls: [] }, edit rng)
  }

  dogs = hunches.map(hunch => hunch.dogs[0])
  expect dogs.all(dog => dog.stake.distance(mailbox) > F64(dog.rope))
  expect 8 <= dogs.count(dog => dog.stake.x < 360) <= 22
}
