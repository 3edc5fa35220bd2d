// Short ways for tests to write shapes.
import ./geometry { Across, Circle, Down, Line, Point, Radius }

pub fn point(x: Across, y: Down) -> Point { Point { x, y } }

pub fn line(from_x: Across, from_y: Down, to_x: Across, to_y: Down) -> Line {
  Line { from: point(from_x, from_y), to: point(to_x, to_y) }
}

pub fn circle(x: Across, y: Down, radius: Radius) -> Circle {
  Circle { center: point(x, y), radius }
}
