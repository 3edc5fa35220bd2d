// Facts about the length of a step of (x, y), for the proofs. They compare squares, so that there
// are no roots to take.

pub spec fn is_at_most(x: Int, y: Int, length: Int) -> Bool {
  length >= 0 and x * x + y * y <= length * length
}

// The triangle inequality: two steps go no further than the sum of their lengths.
pub proof fn steps_add(x: Int, y: Int, first: Int, u: Int, v: Int, second: Int) {
  require is_at_most(x, y, first) and is_at_most(u, v, second)
  claim is_at_most(x + u, y + v, first + second)

  (along, aside) = (x * u + y * v, x * v - y * u)
  prove along * along + aside * aside == (x * x + y * y) * (u * u + v * v)
  prove aside * aside >= 0
  mul_monotonic(x * x + y * y, first * first, u * u + v * v)
  mul_monotonic(u * u + v * v, second * second, first * first)
  roots_keep_order(along, first * second)
}

proof fn roots_keep_order(small: Int, large: Int) {
  require large >= 0 and small * small <= large * large
  claim small <= large
}
