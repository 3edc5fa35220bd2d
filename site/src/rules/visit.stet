// A visit to one yard, from the first roll of the cart until the carrier sets off. Only the code
// here can make or change a visit.
import ./allowance { allowance }
import ./cart { Roll }
import ./geometry { Line, Point }
import ./hidden { Hidden, hide }
import ./outcome { judge, locates }
import ./sketch { Sketch }
import ./street { Address }
import ./yard { Yard, count_barks }

pub type Visit {
  pub readonly address: Address,

  // This is private so that the page can't give the dogs away. app.stet lists the methods that may
  // peek at it.
  yard: Hidden<Yard>,

  pub readonly rolls: List<Roll> = [],
  pub readonly sketch: Sketch = Sketch {},
  pub readonly has_set_off: Bool = false,
}
  // Stakes never move. However a visit was made, changed or restored, it has its address's yard.
  claim identical(@yard.peek(), @address.lay_out())

  // Every count that the player has been given is still true of the dogs.
  claim every roll in @rolls {
    roll.barks == @yard.peek().dogs.count(dog => dog.reaches(roll.line))
  }
  claim @rolls.size <= @address.street.most_rolls()
  claim if @has_set_off {
    every mailbox in @yard.peek().mailboxes { @sketch.stops.has(mailbox) }
  }

  // No move changes the address or takes back a roll, and there are none after setting off.
  claim every method {
    @address == old @address and (old @rolls).is_prefix_of(@rolls)
  }
  claim every method {
    if old @has_set_off { identical(self, old self) }
  }

// This lets other files' claims speak of the yard. No code can call it.
pub spec fn Visit.hidden_yard(self) -> Yard { @yard.peek() }

pub fn Visit.new(address: Address) -> Visit {
  claim result.address == address and identical(result.yard.peek(), address.lay_out())
  claim result.rolls.is_empty() and result.sketch == Sketch {} and not result.has_set_off

  Visit { address, yard: hide(address.lay_out()) }
}

pub fn Visit.mailboxes(self) -> [Point] {
  // The page shows every mailbox that the walk has to reach.
  claim result == @yard.peek().mailboxes

  @yard.peek().mailboxes
}

// The whole yard, once the grass is being mown.
pub fn Visit.revealed(self) -> Yard? {
  claim if @has_set_off { result == @yard.peek() } else { result is none }

  if @has_set_off { @yard.peek() } else { none }
}

pub fn Visit.can_roll(self) -> Bool {
  not @has_set_off and @rolls.size < @address.street.most_rolls()
}

pub fn Visit.roll(edit self, line: Line) {
  claim identical(self, Visit { ..old self, rolls: @rolls })
  claim if @has_set_off { @rolls == old @rolls }
  claim if old @can_roll() {
    @rolls == old @rolls + [Roll { line, barks: count_barks(@yard.peek().dogs, line) }]
  } else {
    @rolls == old @rolls
  }

  if @can_roll() {
    @rolls.push(Roll { line, barks: count_barks(@yard.peek().dogs, line) })
  }
}

// Once the dogs can be seen, it's too late to change the sketch.
pub fn Visit.redraw(edit self, take sketch: Sketch) {
  claim identical(self, Visit {
    ..old self,
    sketch: if @has_set_off { old @sketch } else { sketch },
  })

  if not @has_set_off { @sketch = sketch }
}

pub fn Visit.mailboxes_left(self) -> Size {
  @mailboxes().count(mailbox => not @sketch.stops.has(mailbox))
}

// Does nothing until the walk reaches every mailbox.
pub fn Visit.set_off(edit self) {
  claim identical(self, Visit { ..old self, has_set_off: @has_set_off })
  claim @has_set_off
    == (old @has_set_off or every mailbox in @yard.peek().mailboxes { @sketch.stops.has(mailbox) })

  if @mailboxes_left() == 0 { @has_set_off = true }
}

pub table Stamp | title: Str {
  delivered     | "Walked unbitten"
  located       | "Every dog located"
  thrifty       | "Both, within par"
  express       | "Express"
}

// The stamp for par needs the two before it, or it could be had by not rolling at all.
pub fn Visit.stamps(self) -> List<Stamp> {
  spec is_unbitten = every stop in 0..@sketch.stops.size {
    every dog in @yard.peek().dogs { not dog.reaches(@sketch.leg(stop)) }
  }

  spec are_all_located = every dog in @yard.peek().dogs {
    any ring in @sketch.rings { locates(ring, dog) }
  }

  claim if not @has_set_off { result.is_empty() }
  claim result.has(:delivered) == (@has_set_off and is_unbitten)
  claim result.has(:located) == (@has_set_off and are_all_located)
  claim result.has(:thrifty)
    == (result.has(:delivered) and result.has(:located) and @rolls.size <= @address.street.par)
  claim result.has(:express)
    == (@has_set_off and is_unbitten and @sketch.length() <= allowance(@yard.peek()))

  // No stamp is given twice, or while a letter is still in the bag.
  claim every stamp: Stamp { result.count(earned => earned == stamp) <= 1 }
  claim if result.has(:delivered) or result.has(:express) {
    judge(@sketch, @yard.peek()).delivered == @yard.peek().mailboxes
  }

  if not @has_set_off { return [] }
  judged = judge(@sketch, @yard.peek())
  has_every_dog = judged.located.size == @yard.peek().dogs.size
  Stamp.all.filter(stamp => match stamp {
    :delivered => not judged.is_caught
    :located => has_every_dog
    :thrifty => not judged.is_caught and has_every_dog and @rolls.size <= @address.street.par
    :express => not judged.is_caught and @sketch.length() <= allowance(@yard.peek())
  })
}

// Until the carrier sets off, two visits that have had the same counts give the same answer to
// every question, wherever their dogs are.
pub proof fn only_the_counts_tell(one: Visit, other: Visit) {
  require not one.has_set_off and not other.has_set_off
  require one.address.street == other.address.street
    and one.yard.peek().mailboxes == other.yard.peek().mailboxes
  require one.rolls == other.rolls and one.sketch == other.sketch

  claim one.mailboxes() == other.mailboxes() and one.mailboxes_left() == other.mailboxes_left()
  claim one.can_roll() == other.can_roll()
  claim one.revealed() == other.revealed() and one.stamps() == other.stamps()
}
