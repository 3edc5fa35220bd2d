import codec
import sha256
import ../wording { feet_and_inches }
import ./samples { point }
import ./street { Address, HouseNumber, Street, last_house }

fn allowance_at(number: HouseNumber, street: Street) -> Text {
  feet_and_inches(allowance(Address { street, number }.lay_out()))
}

test allowance_at {
  41, :terrier => "66 ft 4 in"
  197, :puppy  => "76 ft 0 in"
  809, :puppy  => "127 ft 2 in"
  173, :puppy  => "82 ft 9 in"
}

test "the allowance goes by the walk that's drawn, and not by the route itself" {
  kept = Address { street: :puppy, number: 173 }.lay_out()
  route = Sketch { stops: kept.safe_route[1..] }
  expect route.stops
    == [point(480, 432), point(480, 240), point(456, 240), point(72, 96), point(48, 96)]
  expect route.length() == 69 * foot + 9 and safe_walk(kept).length() == 77 * foot + 9
}

fn fingerprint(street: Street) -> Text {
  allowances = List.filled_by(last_house, index => allowance_at(index + 1, street))
  codec.hex(sha256.sha256(allowances.join(" "))[..8])
}

// A finished visit is judged again whenever it's opened. So a change to the safe routes, or to what
// a click draws, could take away a stamp that someone has earned.
test "every address has the allowance that it was published with" {
  set_time_limit(120s)
  expect fingerprint(:puppy) == "5870c6b8256df014"
  expect fingerprint(:beagle) == "9de10e75d47c8b38"
  expect fingerprint(:terrier) == "b91dbe0fbf688bad"
  expect fingerprint(:collie) == "a4d3776088bbb22f"
  expect fingerprint(:mastiff) == "ba98b8e3625aabfd"
}
