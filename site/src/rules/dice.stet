// The generators that place dogs, real or guessed. Two that gave the same numbers would place the
// same dogs, so they're all seeded here.
import random { Rng }
import ./street { Address }

// Links and saved games depend on this.
pub fn for_yard(address: Address) -> Rng { random.stream(address.number, Int(address.street)) }

// Each street has the stream with its own number, counting from 0, so this one is no street's.
pub fn for_hunches(rolls: Size) -> Rng { random.stream(rolls, -1) }
