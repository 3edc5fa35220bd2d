// The proof that bending a walk toward a mailbox can't take it into a dog's circle, if the line
// that the player aimed was more than two feet from that circle.
import ./geometry { Circle, Line }
import ./lengths { Step, steps_add, steps_scale }
import ./sketch { is_beside }
import ./touching { a_point_makes_a_touch, a_touch_has_a_point, nearest_point }
import ./yard { Dog }

pub proof fn a_bend_stays_safe(dog: Dog, aimed: Line, bent: Line) {
  require is_beside(bent.from, aimed) and is_beside(bent.to, aimed)
  claim if not dog.crowds(aimed) { not dog.reaches(bent) }

  // Both ends of the bent leg are within two feet of the aimed line, and so is every point between
  // them. If the dog could reach such a point, a rope two feet longer would reach the aimed line.
  if dog.reaches(bent) {
    start = Circle { center: bent.from, radius: 24 }
    end = Circle { center: bent.to, radius: 24 }
    reach = Circle { center: dog.stake, radius: dog.rope }
    wider = Circle { center: dog.stake, radius: dog.rope + 24 }
    a_touch_has_a_point(start, aimed)
    a_touch_has_a_point(end, aimed)
    a_touch_has_a_point(reach, bent)

    (start_part, start_whole) = nearest_point(start, aimed)
    (end_part, end_whole) = nearest_point(end, aimed)
    (bite_part, bite_whole) = nearest_point(reach, bent)

    // These weights put the three fractions over one denominator.
    start_weight = (bite_whole - bite_part) * end_whole
    end_weight = bite_part * start_whole
    bite_weight = start_whole * end_whole
    part = start_weight * start_part + end_weight * end_part
    whole = bite_weight * bite_whole
    mul_monotonic(start_part, start_whole, start_weight)
    mul_monotonic(end_part, end_whole, end_weight)
    prove 0 <= part <= whole and whole > 0

    first = offset(start, aimed, start_part, start_whole)
    second = offset(end, aimed, end_part, end_whole)
    third = offset(reach, bent, bite_part, bite_whole)
    steps_scale(first, start_weight)
    steps_scale(second, end_weight)
    steps_scale(third, bite_weight)
    to_bite = first.times(start_weight).plus(second.times(end_weight))
    steps_add(first.times(start_weight), second.times(end_weight))
    steps_add(to_bite, third.times(bite_weight))
    prove offset(wider, aimed, part, whole) == to_bite.plus(third.times(bite_weight))
    a_short_offset_makes_a_touch(wider, aimed, part, whole)
  }
}

// The step to the circle's center from the point that's `part / whole` of the way along the line.
// Its limit is the radius, and it's all multiplied by `whole`.
spec fn offset(circle: Circle, line: Line, part: Int, whole: Int) -> Step {
  Step {
    x: whole * (circle.center.x - line.from.x) - part * (line.to.x - line.from.x),
    y: whole * (circle.center.y - line.from.y) - part * (line.to.y - line.from.y),
    limit: whole * circle.radius,
  }
}

proof fn a_short_offset_makes_a_touch(circle: Circle, line: Line, part: Int, whole: Int) {
  require 0 <= part <= whole and whole > 0 and offset(circle, line, part, whole).fits()
  claim circle.touches(line)

  a_point_makes_a_touch(circle, line, part, whole)
}
