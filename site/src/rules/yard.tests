import ./samples { dog_at, line, point, two_dog_yard }

test "each dog that reaches a line barks once" {
  dogs = two_dog_yard().dogs
  expect count_barks(dogs, line(0, 300, 720, 300)) == 2
  expect count_barks(dogs, line(0, 220, 720, 220)) == 2
  expect count_barks(dogs, line(0, 219, 720, 219)) == 1
  expect count_barks(dogs, line(360, 0, 360, 600)) == 0
  expect count_barks([], line(360, 0, 360, 600)) == 0
}

test "dogs whose circles are the same are still counted apart" {
  expect count_barks([dog_at(300, 300, 60), dog_at(300, 300, 60)], line(0, 300, 720, 300)) == 2
}

fn is_kept(dog: Dog, route: List<Point>) -> Bool {
  Yard.keep([dog], [point(360, 100)], route) is not none
}

test "a route has to pass more than two feet from a dog's reach" {
  expect is_kept(dog_at(235, 300, 100), [gate, point(360, 100)])
  expect not is_kept(dog_at(236, 300, 100), [gate, point(360, 100)])
}

test "a route has to start at the gate, keep off the fence and reach the mailbox" {
  dog = dog_at(100, 300, 60)
  expect is_kept(dog, [gate, point(696, 300), point(360, 100)])
  expect not is_kept(dog, [gate, point(697, 300), point(360, 100)])
  expect not is_kept(dog, [point(360, 500), point(360, 100)])
  expect not is_kept(dog, [gate, point(360, 101)])
  expect not is_kept(dog, [])
}
