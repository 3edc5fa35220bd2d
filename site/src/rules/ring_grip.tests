import ./samples { dog_at, point }

fn after_drag(take rings: List<Dog>, from: Point, to: Point) -> List<Dog> {
  var sketch = Sketch { rings }
  if ring_grip_at(from, sketch.rings, :beagle) is some(grip) { grip.drag(edit sketch, from, to) }
  sketch.rings
}

test "a drag in open grass makes a ring, and a click makes one of a middling size" {
  expect after_drag([], point(200, 200), point(260, 280)) == [dog_at(200, 200, 100)]
  expect after_drag([], point(200, 200), point(200, 200)) == [dog_at(200, 200, 114)]
  expect after_drag([], point(200, 200), point(700, 200)) == [dog_at(200, 200, 180)]
}

test "a ring moves or stretches by as much as the drag, and doesn't jump to the pointer" {
  ring = dog_at(200, 200, 100)
  expect after_drag([ring], point(240, 200), point(250, 230)) == [dog_at(210, 230, 100)]
  expect after_drag([ring], point(310, 200), point(330, 200)) == [dog_at(200, 200, 120)]
  expect after_drag([ring], point(240, 200), point(0, 200)) == [dog_at(0, 200, 100)]
}

test "a ring that's inside another can still be moved" {
  (large, small) = (dog_at(200, 200, 180), dog_at(260, 200, 50))
  expect after_drag([large, small], point(260, 200), point(500, 200))
    == [large, dog_at(500, 200, 50)]
}

test "there are never more rings than dogs" (drags: List<(Point, Point)>) {
  var rings = List<Dog>()
  for (from, to) in drags { rings = after_drag(rings, from, to) }
  expect rings.size <= 2
}
