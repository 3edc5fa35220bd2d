// Words that the picture and the panel share.
import ./rules/geometry { foot }

pub fn feet_and_inches(inches: Int) -> Text {
  if inches < foot { "{inches} in" } else { "{inches / foot} ft {inches % foot} in" }
}

expect feet_and_inches(146) == "12 ft 2 in"

pub fn ring_letter(index: Int) -> Str { ["A", "B", "C", "D", "E"][index] }
