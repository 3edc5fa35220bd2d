// Points, lines and circles in a yard. Everything is in whole inches, so that no rounding can
// decide whether a line grazes a circle or misses it.

pub const foot = 12
pub const yard_width = 60 * foot
pub const yard_depth = 50 * foot

pub type Across = Int where 0 <= it <= yard_width
pub type Down = Int where 0 <= it <= yard_depth
pub type Radius = Int where 0 <= it <= yard_width

pub data Point { x: Across, y: Down }

// Somewhere that the player points to. Unlike a Point, it may be beyond the fence.
pub data Place { x: Int, y: Int }

// A line stops at its two ends.
pub data Line { from: Point, to: Point }

// A circle includes its rim and all that's inside it.
pub data Circle { center: Point, radius: Radius }

pub fn Place.new(point: Point) -> Place { Place { x: point.x, y: point.y } }

// The place itself if it's in the yard, and otherwise the nearest point of the fence.
pub fn Place.nearest_point(self) -> Point {
  Point { x: @x.clamp(0, yard_width), y: @y.clamp(0, yard_depth) }
}

pub fn Place.squared_distance(self, other: Place) -> Int {
  (@x - other.x) * (@x - other.x) + (@y - other.y) * (@y - other.y)
}

pub fn Point.squared_distance(self, other: Point) -> Int {
  (@x - other.x) * (@x - other.x) + (@y - other.y) * (@y - other.y)
}

pub fn Point.distance(self, other: Point) -> F64 { F64(@squared_distance(other)).sqrt() }

pub fn Point.is_within(self, distance: Radius, other: Point) -> Bool {
  @squared_distance(other) <= distance * distance
}

// The line's length, to the nearest inch. It's never exactly between two.
pub fn Line.length(self) -> Int {
  spec run = @to.x - @from.x
  spec rise = @to.y - @from.y

  // The true length is within half an inch of this. Both sides are doubled, and then squared.
  claim result >= 0 and 4 * (run * run + rise * rise) < (2 * result + 1) * (2 * result + 1)
  claim result == 0 or (2 * result - 1) * (2 * result - 1) <= 4 * (run * run + rise * rise)

  half_inches = (4 * @from.squared_distance(@to)).isqrt()
  (half_inches + 1) / 2
}

// Whether any point of the line is in the circle. The line's nearest point to the center is one of
// its ends, or else the foot of the perpendicular.
pub fn Circle.touches(self, line: Line) -> Bool {
  (run, rise) = (line.to.x - line.from.x, line.to.y - line.from.y)
  (x, y) = (@center.x - line.from.x, @center.y - line.from.y)
  squared_length = run * run + rise * rise
  along = x * run + y * rise
  aside = x * rise - y * run

  if along <= 0 { return line.from.is_within(@radius, @center) }
  if along >= squared_length { return line.to.is_within(@radius, @center) }
  aside * aside <= @radius * @radius * squared_length
}

// Whether any point of the line is within this many inches. This is for the claims, and the code
// that they check builds its own circles.
pub spec fn is_near(point: Point, line: Line, inches: Radius) -> Bool {
  Circle { center: point, radius: inches }.touches(line)
}
