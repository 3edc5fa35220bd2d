import ./samples { line, point }

const mailboxes: List<Point> = [Point { x: 360, y: 100 }, Point { x: 370, y: 400 }]

test "a walk stops at the mailboxes that it passes, nearest first" {
  var sketch = Sketch {}
  sketch.walk_to(point(360, 20), mailboxes)
  expect sketch.legs()
    == [line(360, 576, 370, 400), line(370, 400, 360, 100), line(360, 100, 360, 20)]
}

test "a walk that ends beside a mailbox ends on it" {
  var sketch = Sketch {}
  sketch.walk_to(point(390, 410), mailboxes)
  expect sketch.stops == [point(370, 400)]
}

test "a mailbox that has had its letter no longer bends the walk" {
  var sketch = Sketch { stops: [point(370, 400), point(360, 300)] }
  sketch.walk_to(point(360, 500), mailboxes)
  expect sketch.stops == [point(370, 400), point(360, 300), point(360, 500)]
}

test "a double click adds one stop" {
  var sketch = Sketch {}
  sketch.walk_to(point(100, 500), mailboxes)
  sketch.walk_to(point(101, 500), mailboxes)
  expect sketch.stops == [point(100, 500)]
}
