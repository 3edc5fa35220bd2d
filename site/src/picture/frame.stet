// The picture's coordinates are the yard's inches, with a strip of sidewalk on every side.
import ../rules/geometry { Line, Point, yard_depth, yard_width }

pub const sidewalk = 48
pub const width = yard_width + 2 * sidewalk
pub const height = yard_depth + 2 * sidewalk
pub const view_box = "{-sidewalk} {-sidewalk} {width} {height}"

// A place in the picture. Unlike a Point, it may be between inches, or outside the fence.
pub data Spot { x: F64, y: F64 }

pub fn Spot.new(point: Point) -> Spot { Spot { x: F64(point.x), y: F64(point.y) } }

pub fn Spot.along(line: Line, fraction: F64) -> Spot {
  Spot(line.from).toward(Spot(line.to), fraction)
}

pub fn Spot.toward(self, other: Spot, fraction: F64) -> Spot {
  Spot { x: @x + (other.x - @x) * fraction, y: @y + (other.y - @y) * fraction }
}

pub fn Spot.distance(self, other: Spot) -> F64 { (@x - other.x).hypot(@y - other.y) }

// The transform that puts a drawing's origin here.
pub fn Spot.placement(self) -> Text { "translate({@x.round_to(1)} {@y.round_to(1)})" }

pub fn polyline(points: [Point]) -> Text { points.map(point => "{point.x},{point.y}").join(" ") }
