// Facts about lengths, for the proofs. They compare squares, so that there are no roots to take.

// A step of (x, y), and the length that it's meant to stay within.
pub spec data Step { x: Int, y: Int, limit: Int }

pub spec fn Step.fits(self) -> Bool { @limit >= 0 and @x * @x + @y * @y <= @limit * @limit }

pub spec fn Step.plus(self, other: Step) -> Step {
  Step { x: @x + other.x, y: @y + other.y, limit: @limit + other.limit }
}

pub spec fn Step.times(self, factor: Int) -> Step {
  Step { x: factor * @x, y: factor * @y, limit: factor * @limit }
}

pub proof fn steps_scale(step: Step, factor: Int) {
  require step.fits() and factor >= 0
  claim step.times(factor).fits()
}

// Division rounds toward zero, which never lengthens a step, and moves its end by less than two.
pub proof fn steps_divide(step: Step, divisor: Int, limit: Int) {
  require divisor > 0 and step.limit == divisor * limit
  claim Step {
    x: step.x - divisor * (step.x / divisor),
    y: step.y - divisor * (step.y / divisor),
    limit: divisor * 2,
  }.fits()

  claim if step.fits() {
    Step { x: step.x / divisor, y: step.y / divisor, limit }.fits()
  }

  squares_divide(step.x, divisor)
  squares_divide(step.y, divisor)
}

proof fn squares_divide(number: Int, divisor: Int) {
  require divisor > 0

  spec rounded = divisor * (number / divisor)
  claim rounded * rounded <= number * number
  claim (number - rounded) * (number - rounded) <= divisor * divisor
}

// The triangle inequality: two steps go no further than the sum of their lengths.
pub proof fn steps_add(first: Step, second: Step) {
  require first.fits() and second.fits()
  claim first.plus(second).fits()

  first_squared = first.x * first.x + first.y * first.y
  second_squared = second.x * second.x + second.y * second.y
  along = first.x * second.x + first.y * second.y
  aside = first.x * second.y - first.y * second.x

  // By Lagrange's identity, `along` is at most the product of the two lengths.
  prove along * along + aside * aside == first_squared * second_squared
  prove aside * aside >= 0
  mul_monotonic(first_squared, first.limit * first.limit, second_squared)
  roots_keep_order(along, first.limit * second.limit)
}

proof fn roots_keep_order(small: Int, large: Int) {
  require large >= 0 and small * small <= large * large
  claim small <= large
}
