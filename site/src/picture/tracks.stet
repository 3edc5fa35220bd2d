// The lines that the cart has rolled along, each with a badge for its count of barks.
import ../rules/cart { Roll }
import ../rules/geometry { Line, Point, yard_depth, yard_width }
import ./frame { Spot }
import ./post { Cart }

const badge_spacing = 34.0

// A badge goes on the sidewalk at either end of its line if there's room, and otherwise further in.
// It only makes way for earlier ones, so none of them moves when a line is added.
fn place_badges(rolls: [Roll]) -> List<Spot> {
  var placed = List<Spot>()
  for roll in rolls {
    roomiest = badge_choices(roll.line).min_by(spot => crowding(spot, placed))
    placed.push(roomiest else panic("a line has two ends"))
  }

  placed
}

fn badge_choices(line: Line) -> List<Spot> {
  length = max(line.from.distance(line.to), 1.0)
  [-27.0, 10.0, 46.0, 82.0, 118.0]
    .filter(inset => inset < length)
    .flat_map(inset => [Spot.along(line, 1.0 - inset / length), Spot.along(line, inset / length)])
}

fn crowding(spot: Spot, placed: [Spot]) -> F64 {
  placed.sum(other => max(badge_spacing - other.distance(spot), 0.0))
}

pub view Stroke(line: Line, ...line) {
  <line x1={line.from.x} y1={line.from.y} x2={line.to.x} y2={line.to.y} .../>
}

pub view Tracks(rolls: List<Roll>) {
  live badges = place_badges(rolls)

  for i, roll in rolls key i {
    <Stroke class="track barks-{roll.barks}" line={roll.line}/>
  }
  for i, roll in rolls key i {
    spot = @badges.get(i) else continue
    <g class="count barks-{roll.barks}" transform={spot.placement()}>
      <g class="face"><circle r="13"/><text>"{roll.barks}"</text></g>
    </g>
  }
}

pub view Aim(pivot: Point, line: Line?) {
  if line is some(aimed) {
    <Stroke class="aim" line={aimed}/>
    <Cart spot={Spot(aimed.from)} degrees={heading(aimed)}/>
  }
  <circle class="pivot" cx={pivot.x} cy={pivot.y} r="6"/>
}

pub view RollingCart(line: Line, progress: F64) {
  spot = Spot.along(line, progress)

  <line class="wake" x1={line.from.x} y1={line.from.y} x2={spot.x} y2={spot.y}/>
  <Cart spot={spot} degrees={heading(line)}/>
}

fn heading(line: Line) -> F64 {
  F64(line.to.y - line.from.y).atan2(F64(line.to.x - line.from.x)).to_degrees()
}

// This is a caption at the top of the picture, so that nobody takes its place for a dog's.
pub view Shout(barks: Size) {
  half_width = 20 + 50 * max(barks, 1)

  <g class="shout barks-{barks}" transform="translate({yard_width / 2} -22)" aria-hidden="true">
    <g class="bubble">
      <rect x={-half_width} y="-20" width={2 * half_width} height="40" rx="20"/>
      <text>
        {if barks == 0 { "Silence." } else { "Woof! ".repeat(barks) }}
      </text>
    </g>
  </g>
}
