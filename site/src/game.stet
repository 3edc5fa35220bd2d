// The visit that's being played.
import ./rules/street { Address }
import ./rules/visit { Visit }

const first_address = Address { street: :puppy, number: 3 }

pub var current = Visit(first_address)
