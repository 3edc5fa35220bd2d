import ./geometry { Point }
import ./samples { line, point }
import ./sketch { target_of }
import ./street { Street, last_house }
import ./yard { Dog }

// This yard's dogs are at (167, 393) on 117 inches, and (443, 134) on 93.
const home = Address { street: :beagle, number: 2 }
const par = home.street.par

// This goes straight from one mailbox to the next.
const rash_walk: List<Point> = [point(48, 216), point(168, 96), point(552, 72)]

const safe_walk: List<Point> = [
  point(240, 96), point(168, 96), point(48, 216), point(504, 264), point(576, 144), point(552, 72),
]

fn played(rolls: Int, rings: List<Dog>, stops: List<Point>) -> Visit {
  var visit = Visit(home)
  for _ in 0..rolls { visit.roll(line(0, 300, 720, 300)) }
  visit.redraw(Sketch { rings, stops })
  visit.set_off()
  visit
}

test "the cart wears out at half as much again as par" {
  expect played(100, [], []).rolls.size == par * 3 / 2
}

test "a walk that misses a mailbox can't be started" {
  expect not played(0, [], [point(48, 216), point(168, 96), point(168, 96)]).has_set_off
}

test "nothing changes once the carrier has set off" (rolled: Line, sketch: Sketch) {
  var visit = played(1, [], safe_walk)
  visit.roll(rolled)
  visit.redraw(sketch)
  expect visit == played(1, [], safe_walk)
}

test "each stamp is earned as its title says" {
  dogs = home.lay_out().dogs
  expect played(par, dogs, safe_walk).stamps() == [:delivered, :located, :thrifty, :express]
  expect played(par + 1, [], safe_walk).stamps() == [:delivered, :express]

  long_walk = [point(700, 576), point(360, 576)] + safe_walk
  expect played(par, dogs, long_walk).stamps() == [:delivered, :located, :thrifty]
  expect played(par + 1, dogs, long_walk).stamps() == [:delivered, :located]
  expect played(0, [dogs[0]], long_walk).stamps() == [:delivered]
  expect played(0, dogs, rash_walk).stamps() == [:located]
  expect played(0, [], rash_walk).stamps().is_empty()
}

test "Express is earned in every yard, by clicking the corners of its safe route" {
  set_time_limit(120s)
  var missed = List<Text>()
  for street in Street.all {
    for number in 1..=last_house {
      var visit = Visit(Address { street, number }), sketch = Sketch {}
      for corner in visit.yard.peek().safe_route {
        sketch.walk_to(target_of(corner, visit.mailboxes()), visit.mailboxes())
      }

      visit.redraw(sketch)
      visit.set_off()
      if visit.stamps() != [:delivered, :express] { missed.push(visit.address.title()) }
    }
  }

  expect missed == []
}
