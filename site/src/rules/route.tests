import ./samples { dog_at, point }
import ./yard { Yard }

test "an open yard is crossed in a straight line" {
  expect find([], [point(120, 96)]) == some([gate, point(120, 96)])
}

test "a route goes round a dog, and is good enough to keep" {
  dogs: List<Dog> = [dog_at(360, 300, 150)]
  mailboxes: List<Point> = [point(360, 96), point(96, 288)]
  route = find(dogs, mailboxes) else panic("there's room on both sides")
  expect Yard.keep(dogs, mailboxes, route) is not none
}

test "a gap that's safe but narrow isn't a route" {
  expect find([dog_at(160, 300, 180), dog_at(560, 300, 180)], [point(360, 48)]) is none
  expect find([dog_at(155, 300, 180), dog_at(565, 300, 180)], [point(360, 48)]) is not none
}

test "there's no route to a mailbox that a dog guards" {
  expect find([dog_at(360, 100, 60)], [point(96, 96), point(360, 96)]) is none
}
