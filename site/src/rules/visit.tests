import ./geometry { Point }
import ./samples { line, point, two_dog_yard }
import ./yard { Dog }

const safe_walk: List<Point> = [
  Point { x: 360, y: 100 },
  Point { x: 200, y: 100 },
  Point { x: 520, y: 100 },
]

const rash_walk: List<Point> = [Point { x: 200, y: 100 }, Point { x: 520, y: 100 }]
const par = street.Street.beagle.par

fn sample_visit() -> Visit {
  Visit { address: Address { street: :beagle, number: 1 }, yard: two_dog_yard() }
}

fn played(rolls: Int, rings: List<Dog>, stops: List<Point>) -> Visit {
  var visit = sample_visit()
  for _ in 0..rolls { visit.roll(line(0, 300, 720, 300)) }
  visit.redraw(Sketch { rings, stops })
  visit.set_off()
  visit
}

test "the cart wears out at half as much again as par" {
  expect played(100, [], []).rolls.size == par * 3 / 2
}

test "a walk that misses a mailbox can't be started" {
  expect not played(0, [], [point(200, 100), point(200, 100)]).has_set_off
}

test "nothing changes once the carrier has set off" (rolled: Line, sketch: Sketch) {
  var visit = played(1, [], safe_walk)
  visit.roll(rolled)
  visit.redraw(sketch)
  expect visit == played(1, [], safe_walk)
}

test "each stamp is earned as its title says" {
  dogs = two_dog_yard().dogs
  expect played(par, dogs, safe_walk).stamps() == [:delivered, :located, :thrifty]
  expect played(par + 1, dogs, safe_walk).stamps() == [:delivered, :located]
  expect played(0, [dogs[0]], safe_walk).stamps() == [:delivered]
  expect played(0, dogs, rash_walk).stamps() == [:located]
  expect played(0, [], rash_walk).stamps().is_empty()
}
