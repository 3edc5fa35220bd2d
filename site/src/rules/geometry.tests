import ./samples { circle, line }

test "a line that grazes a circle touches it, and one an inch further off doesn't" {
  expect circle(300, 300, 100).touches(line(0, 200, 720, 200))
  expect not circle(300, 300, 100).touches(line(0, 199, 720, 199))

  // This line has a slope of 3 in 4, and passes exactly 100 inches from the center.
  expect circle(340, 380, 100).touches(line(0, 0, 720, 540))
  expect not circle(340, 380, 99).touches(line(0, 0, 720, 540))
}

test "a line stops at its ends" {
  expect not circle(300, 300, 100).touches(line(0, 300, 199, 300))
  expect not circle(300, 300, 100).touches(line(199, 300, 0, 300))
  expect circle(300, 300, 100).touches(line(0, 300, 200, 300))
}

test "a line that's wholly inside a circle touches it, even if it has no length" {
  expect circle(300, 300, 100).touches(line(290, 300, 310, 300))
  expect circle(300, 300, 100).touches(line(290, 300, 290, 300))
  expect not circle(300, 300, 100).touches(line(10, 10, 10, 10))
}

test "a line's length is its true length, rounded to the nearest inch" (measured: Line) {
  (run, rise) = (measured.to.x - measured.from.x, measured.to.y - measured.from.y)
  expect F64(measured.length()) == F64(run).hypot(F64(rise)).round()
}
