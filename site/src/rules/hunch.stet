// A hunch is one way that all the dogs could be staked, given the barks so far. Many of them, drawn
// together, show what's known and what's still vague. This file is never given the real dogs.
import random { Rng }
import ./cart { Roll }
import ./geometry { Point, yard_depth, yard_width }
import ./street { Street, fence_margin, stake_spacing }
import ./yard { Dog, gate }

pub data Clues { street: Street, mailboxes: List<Point>, rolls: List<Roll> }
pub data Hunch { dogs: List<Dog> }

const steps = 1500

// The chance of taking a step that adds one fault, which gets a search out of dead ends.
const daring = 0.04

pub fn Hunch.random(street: Street, edit rng: Rng) -> Hunch {
  Hunch { dogs: List.filled_by(street.dogs, _ => street.random_dog(edit rng)) }
}

pub fn Hunch.fits(self, rolls: [Roll]) -> Bool {
  claim result == every roll in rolls { roll.barks == @dogs.count(dog => dog.reaches(roll.line)) }

  rolls.all(roll => roll.unexplained(@dogs) == 0)
}

// Shifts one dog at a time, mostly keeping the shifts that add no faults (the Metropolis method).
// It ends at the last faultless layout that it met, or else wherever it has got to.
pub fn Hunch.rethink(edit self, clues: Clues, edit rng: Rng) {
  var owed = clues.rolls.map(roll => roll.unexplained(@dogs))
  var faultless: List<Dog>? = none
  for step in 0..steps {
    index = step % @dogs.size
    before = copy @dogs[index]
    after = shift(before, clues.street, edit rng)
    owed_after = owed_after_shift(owed, clues.rolls, before, after)
    added = @faults(index, after, owed_after, clues) - @faults(index, before, owed, clues)
    if added > 0 and not rng.chance(daring.powi(added)) { continue }

    @dogs[index] = after
    owed = owed_after
    if owed.all(barks => barks == 0) and @is_well_placed(clues) { faultless = @dogs }
  }

  if faultless is some(dogs) { @dogs = dogs }
}

fn shift(dog: Dog, street: Street, edit rng: Rng) -> Dog {
  if rng.chance(0.2) { return street.random_dog(edit rng) }

  most = rng.between(4, 60)
  rope = (dog.rope + rng.between(-most, most) / 2).clamp(street.shortest, street.longest)
  margin = fence_margin(rope)
  x = (dog.stake.x + rng.between(-most, most)).clamp(margin, yard_width - margin)
  y = (dog.stake.y + rng.between(-most, most)).clamp(margin, yard_depth - margin)
  Dog { stake: Point { x, y }, rope }
}

// `owed` has the barks that are unexplained on each roll.
fn owed_after_shift(take owed: List<Int>, rolls: [Roll], before: Dog, after: Dog) -> List<Int> {
  for i, roll in rolls {
    if before.reaches(roll.line) { owed[i] += 1 }
    if after.reaches(roll.line) { owed[i] -= 1 }
  }

  owed
}

fn Hunch.faults(self, index: Int, dog: Dog, owed: [Int], clues: Clues) -> Int {
  owed.sum(barks => barks.abs()) + (if @has_room(index, dog, clues) { 0 } else { 2 })
}

// Whether this dog could stand in for the one at `index`, in a yard that would be kept.
fn Hunch.has_room(self, index: Int, dog: Dog, clues: Clues) -> Bool {
  for i, other in @dogs {
    if i != index and other.stake.is_within(stake_spacing, dog.stake) { return false }
  }

  not dog.crowds_point(gate) and not clues.mailboxes.any(mailbox => dog.crowds_point(mailbox))
}

fn Hunch.is_well_placed(self, clues: Clues) -> Bool {
  for i, dog in @dogs {
    if not @has_room(i, dog, clues) { return false }
  }

  true
}
