import ./geometry { Circle }
import ./samples { dog_at, line, point }

expect aim(point(100, 50), point(200, 50)) == line(0, 50, 720, 50)
expect aim(point(100, 500), point(100, 400)) == line(100, 600, 100, 0)
expect aim(point(100, 200), point(150, 250)) == line(0, 100, 500, 600)
expect aim(point(0, 100), point(0, 200)) == line(0, 0, 0, 600)
expect aim(point(100, 200), point(110, 210)) is none

fn is_on_fence(end: Point) -> Bool { end.x is 0 | 720 or end.y is 0 | 600 }

test "a line runs from fence to fence, within an inch of both points" (
  first: Point,
  second: Point,
) {
  aimed = aim(first, second) else return
  expect is_on_fence(aimed.from) and is_on_fence(aimed.to)
  expect [first, second].all(center => Circle { center, radius: 1 }.touches(aimed))
}

test "dogs can account for too few barks, or too many" {
  roll = Roll { line: line(0, 100, 720, 100), barks: 1 }
  expect roll.unexplained([dog_at(100, 300, 60)]) == 1
  expect roll.unexplained([dog_at(100, 100, 60)]) == 0
  expect roll.unexplained([dog_at(100, 100, 60), dog_at(400, 100, 60)]) == -1
}
