// Measures in floats, at every inch of the route, so that it shares no geometry with the rules.
fn narrowest_clearance(kept: Yard) -> F64 {
  var narrowest = F64.infinity()
  for i in 1..kept.safe_route.size {
    (from, to) = (kept.safe_route[i - 1], kept.safe_route[i])
    for step in 0..=1000 {
      x = F64(from.x) + F64((to.x - from.x) * step) / 1000.0
      y = F64(from.y) + F64((to.y - from.y) * step) / 1000.0
      for dog in kept.dogs {
        narrowest =
          min(narrowest, (x - F64(dog.stake.x)).hypot(y - F64(dog.stake.y)) - F64(dog.rope))
      }
    }
  }

  narrowest
}

test "a yard's route keeps two feet from every dog" (address: Address) {
  expect narrowest_clearance(address.lay_out()) > 24.0
}

test "every address has a yard with its street's dogs, ropes and mailboxes" {
  set_time_limit(120s)
  for street in Street.all {
    for number in 1..=last_house {
      kept = Address { street, number }.lay_out()
      expect kept.dogs.size == street.dogs and kept.mailboxes.size == street.mailboxes
      expect kept.dogs.all(dog => street.shortest <= dog.rope <= street.longest)
    }
  }
}

test "an address always has the same yard, and its neighbor has another" (address: Address) {
  expect address.lay_out() == address.lay_out()
  expect address.lay_out()
    != Address { ..address, number: address.number % last_house + 1 }.lay_out()
}
