import ./geometry { Circle }
import ./samples { dog_at, line, place }

expect aim(place(100, 50), place(200, 50)) == line(0, 50, 720, 50)
expect aim(place(100, 500), place(100, 400)) == line(100, 600, 100, 0)
expect aim(place(100, 200), place(150, 250)) == line(0, 100, 500, 600)
expect aim(place(0, 100), place(0, 200)) == line(0, 0, 0, 600)
expect aim(place(100, 200), place(110, 210)) is none

test "a line goes through places beyond the fence, however far off they are" {
  expect aim(place(-24, 424), place(424, -24)) == line(0, 400, 400, 0)
  expect aim(place(744, 460), place(-24, 76)) == line(720, 448, 0, 88)
  expect aim(place(-40, 300), place(1, 300)) == line(0, 300, 720, 300)
  expect aim(place(-30, -30), place(30, 30)) == line(0, 0, 600, 600)
  expect aim(place(100, 240), place(1_000_100, 1_000_240)) == line(0, 140, 460, 600)
}

test "two places on or beyond one side give that side, if they're over two feet apart along it" {
  expect aim(place(-24, 100), place(-10, 400)) == line(0, 0, 0, 600)
  expect aim(place(720, 400), place(760, -30)) == line(720, 600, 720, 0)
  expect aim(place(125, -40), place(100, 0)) == line(720, 0, 0, 0)
  expect aim(place(-30, 640), place(750, 610)) == line(0, 600, 720, 600)
  expect aim(place(124, -40), place(100, 0)) is none
  expect aim(place(-40, -5), place(-5, -40)) is none
}

test "a line that misses the yard, or has both ends at a corner, isn't rolled" {
  expect aim(place(-44, 30), place(30, -44)) is none
  expect aim(place(690, 630), place(750, 570)) is none
  expect aim(place(-30, 31), place(31, -30)) == line(0, 1, 1, 0)

  // This cuts about a quarter of an inch off the corner.
  expect aim(place(-30, 31), place(10, -10)) is none
}

fn is_on_fence(end: Point) -> Bool { end.x is 0 | 720 or end.y is 0 | 600 }

test "a line runs from fence to fence, within an inch of both points" (
  first: Point,
  second: Point,
) {
  aimed = aim(Place(first), Place(second)) else return
  expect is_on_fence(aimed.from) and is_on_fence(aimed.to)
  expect [first, second].all(center => Circle { center, radius: 1 }.touches(aimed))
}

test "dogs can account for too few barks, or too many" {
  roll = Roll { line: line(0, 100, 720, 100), barks: 1 }
  expect roll.unexplained([dog_at(100, 300, 60)]) == 1
  expect roll.unexplained([dog_at(100, 100, 60)]) == 0
  expect roll.unexplained([dog_at(100, 100, 60), dog_at(400, 100, 60)]) == -1
}
