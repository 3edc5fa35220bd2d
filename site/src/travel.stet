// Going from yard to yard. The page's own address names the yard, so Back and links both work.
import browser
import router
import widgets/toasts
import ./game
import ./hand
import ./rules/street { Address, HouseNumber, Street, last_house }
import ./saved

const first_address = Address { street: :puppy, number: 3 }

// However the visit has been replaced, it's to the yard in the address bar.
tested claim linked_address() == game.current.address

// The yard that the link names, or else the one that was last played.
pub fn destination() -> Address {
  linked_address() else saved.book.entries.last()?.address else first_address
}

fn linked_address() -> Address? {
  house = try router.query("house")
  Address {
    street: try Street.from_name(try router.query("street")),
    number: try HouseNumber.of(try house.to_int()),
  }
}

fn link_to(address: Address) -> Href { "?street={address.street.name}&house={address.number}" }

task follow_link {
  restart on router.url

  address = destination()
  if address != game.current.address {
    game.open(address)
    hand.pick_up(:roll)
  }

  if linked_address() is none { router.replace(link_to(address)) }
}

pub fn go_to(address: Address) { router.push(link_to(address)) }

pub fn go_to_new_yard(street: Street) {
  for _ in 0..last_house {
    address = Address { street, number: 1 + Random.below(last_house) }
    if address != game.current.address and not saved.book.has_visited(address) {
      return go_to(address)
    }
  }
}

pub action copy_link() {
  skip if running

  if await Clipboard.write(window.location.href) {
    toasts.show("Link copied. Whoever opens it meets the same dogs.", kind: :success)
  } else {
    toasts.show("This browser wouldn't copy the link, but it's in the address bar.", kind: :warning)
  }
}
