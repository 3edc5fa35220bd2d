// Short ways for tests to write shapes, and a yard that's simple enough to work out by hand.
import ./geometry { Across, Circle, Down, Line, Place, Point, Radius }
import ./yard { Dog, Rope, Yard, gate }

pub fn point(x: Across, y: Down) -> Point { Point { x, y } }

pub fn place(x: Int, y: Int) -> Place { Place { x, y } }

pub fn line(from_x: Across, from_y: Down, to_x: Across, to_y: Down) -> Line {
  Line { from: point(from_x, from_y), to: point(to_x, to_y) }
}

pub fn circle(x: Across, y: Down, radius: Radius) -> Circle {
  Circle { center: point(x, y), radius }
}

pub fn dog_at(x: Across, y: Down, rope: Rope) -> Dog { Dog { stake: point(x, y), rope } }

// Two dogs stand side by side, with a gap between them and a mailbox behind each.
pub fn two_dog_yard() -> Yard {
  Yard.keep(
    [dog_at(200, 300, 100), dog_at(520, 300, 80)],
    [point(200, 100), point(520, 100)],
    [gate, point(360, 100), point(200, 100), point(520, 100)],
  ) else panic("the route is safe")
}
