import codec
import sha256

// Measures in floats, at every inch of the route, so that it shares no geometry with the rules.
fn narrowest_clearance(kept: Yard) -> F64 {
  var narrowest = F64.infinity()
  for i in 1..kept.safe_route.size {
    (from, to) = (kept.safe_route[i - 1], kept.safe_route[i])
    for step in 0..=1000 {
      x = F64(from.x) + F64((to.x - from.x) * step) / 1000.0
      y = F64(from.y) + F64((to.y - from.y) * step) / 1000.0
      for dog in kept.dogs {
        narrowest =
          min(narrowest, (x - F64(dog.stake.x)).hypot(y - F64(dog.stake.y)) - F64(dog.rope))
      }
    }
  }

  narrowest
}

test "a yard's route keeps two feet from every dog" (address: Address) {
  expect narrowest_clearance(address.lay_out()) > 24.0
}

test "every address has a yard with its street's dogs, ropes and mailboxes" {
  set_time_limit(120s)
  for street in Street.all {
    for number in 1..=last_house {
      kept = Address { street, number }.lay_out()
      expect kept.dogs.size == street.dogs and kept.mailboxes.size == street.mailboxes
      expect kept.dogs.all(dog => street.shortest <= dog.rope <= street.longest)
    }
  }
}

test "an address always has the same yard, and its neighbor has another" (address: Address) {
  expect address.lay_out() == address.lay_out()
  expect address.lay_out()
    != Address { ..address, number: address.number % last_house + 1 }.lay_out()
}

fn describe(kept: Yard) -> Text {
  dogs = kept.dogs.map(dog => "{dog.stake.x},{dog.stake.y}~{dog.rope}")
  mailboxes = kept.mailboxes.map(mailbox => "{mailbox.x},{mailbox.y}")
  "{dogs.join(" ")} | {mailboxes.join(" ")}"
}

fn yard_at(number: HouseNumber, street: Street) -> Text {
  describe(Address { street, number }.lay_out())
}

// Links and saved games hold only an address, so the yards below are the ones that players already
// have. If one of these two tests fails, undo the change to the layout. Don't record new answers.
test yard_at {
  3, :puppy     => "431,192~146 | 624,144 264,72"
  6, :beagle    => "196,450~106 420,176~134 | 72,240 48,408 576,96"
  1, :terrier   => "105,261~80 541,74~62 471,511~97 | 432,336 96,96 672,264"
  500, :collie  => "294,188~91 507,463~83 527,291~89 204,442~60 | 144,360 72,168 480,120 672,312"
  999, :mastiff => "206,104~111 403,491~67 83,480~79 485,352~107 156,266~48 | 312,240 504,96 672,408 336,408 672,192"
}

// The order of the dogs counts, since it gives them their names. allowance.tests has the routes.
fn fingerprint(street: Street) -> Text {
  yards = List.filled_by(last_house, index => yard_at(index + 1, street))
  codec.hex(sha256.sha256(yards.join("\n"))[..8])
}

test "every address has the dogs and mailboxes that it was published with" {
  set_time_limit(120s)
  expect fingerprint(:puppy) == "9f455d1f3361c0c7"
  expect fingerprint(:beagle) == "b84028215f74ef71"
  expect fingerprint(:terrier) == "3575639cb5211512"
  expect fingerprint(:collie) == "c69529ca0ce5a054"
  expect fingerprint(:mastiff) == "1af703d420ec2f42"
}
