import ./samples { dog_at, point, two_dog_yard }

test "a walk between the dogs delivers everything" {
  outcome =
    judge(Sketch { stops: [point(360, 100), point(200, 100), point(520, 100)] }, two_dog_yard())
  expect not outcome.is_caught and outcome.delivered.size == 2
}

test "only the letters before a dog catches you are delivered" {
  stops: List<Point> = [point(360, 100), point(520, 100), point(520, 220), point(200, 100)]
  outcome = judge(Sketch { stops }, two_dog_yard())
  expect outcome.is_caught and outcome.delivered == [point(520, 100)]
}

test "a leg that crosses a circle is caught, though both of its ends are safe" {
  outcome = judge(Sketch { stops: [point(200, 100)] }, two_dog_yard())
  expect outcome.is_caught and outcome.delivered.is_empty()
}

test "a ring needs both its stake and its rope within three feet" {
  dog = dog_at(200, 300, 100)
  expect locates(dog_at(236, 300, 136), dog) and locates(dog_at(200, 264, 64), dog)
  expect not locates(dog_at(226, 326, 100), dog)
  expect not locates(dog_at(200, 300, 137), dog) and not locates(dog_at(200, 300, 63), dog)
}

test "two rings on one dog locate just that dog" {
  sketch = Sketch { rings: [dog_at(520, 300, 80), dog_at(521, 300, 80)] }
  expect judge(sketch, two_dog_yard()).located == [dog_at(520, 300, 80)]
}
