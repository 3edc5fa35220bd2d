import ../rules/geometry { Point }
import ../rules/samples { dog_at, point, two_dog_yard }

test "the carrier is stopped at the rim of the first circle on the way" {
  sketch = Sketch { stops: [point(700, 576), point(700, 300), point(0, 300)] }
  journey = Journey(sketch, two_dog_yard().dogs)
  expect journey.catcher == 1
  expect journey.corners[3].placement() == "translate(600 300)" and journey.corners.size == 4
}

test "the carrier walks at one pace, round the corners" {
  journey = Journey(Sketch { stops: [point(360, 276), point(460, 276)] }, [])
  expect journey.so_far(0.5) == [Spot(gate), Spot(point(360, 376))]
  expect journey.so_far(0.875) == [Spot(gate), Spot(point(360, 276)), Spot(point(410, 276))]
}

expect dog_spot(dog_at(200, 300, 100), Spot(point(360, 300))) == Spot(point(300, 300))

test "no dog is drawn beyond the end of its rope" (dog: Dog, carrier: Point) {
  expect dog_spot(dog, Spot(carrier)).distance(Spot(dog.stake)) <= F64(dog.rope) + 0.001
}
