// Where a walk turns aside for a mailbox, and the proof that this can't take it into a dog's
// circle.
import ./geometry { Circle, Line, Point, Radius, is_near }
import ./lengths { Step, steps_add, steps_divide, steps_scale }
import ./touching { a_point_makes_a_touch, a_touch_has_a_point, nearest_fraction }
import ./yard { Dog }

// The line's nearest point to the mailbox, rounded toward the mailbox.
pub fn turning_for(mailbox: Point, line: Line) -> Point {
  claim is_near(result, line, 2)
  claim if is_near(mailbox, line, 24) { result.is_within(24, mailbox) }

  (run, rise) = (line.to.x - line.from.x, line.to.y - line.from.y)
  (x, y) = (mailbox.x - line.from.x, mailbox.y - line.from.y)
  whole = max(run * run + rise * rise, 1)
  part = (x * run + y * rise).clamp(0, whole)
  (across, down) = (whole * x - part * run, whole * y - part * rise)
  turning = Point { x: mailbox.x - across / whole, y: mailbox.y - down / whole }

  proof steps_divide(Step { x: across, y: down, limit: whole * 24 }, whole, 24)
  proof a_short_offset_makes_a_touch(Circle { center: turning, radius: 2 }, line, part, whole)
  proof the_nearest_offset_is_short(Circle { center: mailbox, radius: 24 }, line, part, whole)

  turning
}

// Whether the leg runs along the aimed line, or is a step of at most two feet to or from a mailbox.
pub spec fn keeps_to(leg: Line, aimed: Line, mailboxes: [Point]) -> Bool {
  (is_near(leg.from, aimed, 2) and is_near(leg.to, aimed, 2))
    or (mailboxes.has(leg.to) and leg.from.is_within(24, leg.to))
    or (mailboxes.has(leg.from) and leg.to.is_within(24, leg.from))
}

pub proof fn a_leg_stays_safe(dog: Dog, leg: Line, aimed: Line, mailboxes: [Point]) {
  require keeps_to(leg, aimed, mailboxes)
  claim not dog.reaches(leg)
    or is_near(dog.stake, aimed, dog.rope + 2)
    or any mailbox in mailboxes { dog.crowds_point(mailbox) }

  if is_near(leg.from, aimed, 2) and is_near(leg.to, aimed, 2) {
    // The leg runs along the aimed line.
    a_bend_stays_safe(dog, aimed, leg, 2)
  } else {
    // The leg stays within two feet of a mailbox. The lemma is about lines, so it's given one of no
    // length there.
    end = if mailboxes.has(leg.to) { leg.to } else { leg.from }
    a_bend_stays_safe(dog, Line { from: end, to: end }, leg, 24)
  }
}

proof fn a_bend_stays_safe(dog: Dog, aimed: Line, bent: Line, slack: Radius) {
  require slack <= 24 and is_near(bent.from, aimed, slack) and is_near(bent.to, aimed, slack)
  claim if dog.reaches(bent) { is_near(dog.stake, aimed, dog.rope + slack) }

  // Both ends of the bent leg are within `slack` of the aimed line, and so is every point between
  // them. If the dog could reach such a point, a rope that much longer would reach the aimed line.
  if dog.reaches(bent) {
    start = Circle { center: bent.from, radius: slack }
    end = Circle { center: bent.to, radius: slack }
    reach = Circle { center: dog.stake, radius: dog.rope }
    wider = Circle { center: dog.stake, radius: dog.rope + slack }
    a_touch_has_a_point(start, aimed)
    a_touch_has_a_point(end, aimed)
    a_touch_has_a_point(reach, bent)

    (start_part, start_whole) = nearest_fraction(start, aimed)
    (end_part, end_whole) = nearest_fraction(end, aimed)
    (bite_part, bite_whole) = nearest_fraction(reach, bent)

    // These weights put the three fractions over one denominator.
    start_weight = (bite_whole - bite_part) * end_whole
    end_weight = bite_part * start_whole
    bite_weight = start_whole * end_whole
    part = start_weight * start_part + end_weight * end_part
    whole = bite_weight * bite_whole
    mul_monotonic(start_part, start_whole, start_weight)
    mul_monotonic(end_part, end_whole, end_weight)
    prove 0 <= part <= whole and whole > 0

    first = offset(start, aimed, start_part, start_whole)
    second = offset(end, aimed, end_part, end_whole)
    third = offset(reach, bent, bite_part, bite_whole)
    steps_scale(first, start_weight)
    steps_scale(second, end_weight)
    steps_scale(third, bite_weight)
    to_bite = first.times(start_weight).plus(second.times(end_weight))
    steps_add(first.times(start_weight), second.times(end_weight))
    steps_add(to_bite, third.times(bite_weight))
    prove offset(wider, aimed, part, whole) == to_bite.plus(third.times(bite_weight))
    a_short_offset_makes_a_touch(wider, aimed, part, whole)
  }
}

// The step to the circle's center from the point that's `part / whole` of the way along the line.
// Its limit is the radius, and it's all multiplied by `whole`.
spec fn offset(circle: Circle, line: Line, part: Int, whole: Int) -> Step {
  Step {
    x: whole * (circle.center.x - line.from.x) - part * (line.to.x - line.from.x),
    y: whole * (circle.center.y - line.from.y) - part * (line.to.y - line.from.y),
    limit: whole * circle.radius,
  }
}

proof fn a_short_offset_makes_a_touch(circle: Circle, line: Line, part: Int, whole: Int) {
  require 0 <= part <= whole and whole > 0 and offset(circle, line, part, whole).fits()
  claim circle.touches(line)

  a_point_makes_a_touch(circle, line, part, whole)
}

proof fn the_nearest_offset_is_short(circle: Circle, line: Line, part: Int, whole: Int) {
  spec along = (circle.center.x - line.from.x) * (line.to.x - line.from.x)
    + (circle.center.y - line.from.y) * (line.to.y - line.from.y)

  require whole == max(line.to.squared_distance(line.from), 1) and part == min(max(along, 0), whole)

  claim if circle.touches(line) { offset(circle, line, part, whole).fits() }

  if circle.touches(line) {
    a_touch_has_a_point(circle, line)
    if part == 0 {
      // At either end, the same point is written over a larger denominator.
      steps_scale(offset(circle, line, 0, 1), whole)
    } else if part == whole {
      steps_scale(offset(circle, line, 1, 1), whole)
    } else {
      prove nearest_fraction(circle, line) == (part, whole)
    }
  }
}
