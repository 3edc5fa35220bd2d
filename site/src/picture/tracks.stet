// The lines that the cart has rolled along, each with a badge for its count of barks.
import ../rules/cart { Roll }
import ../rules/geometry { Line, Place, yard_depth, yard_width }
import ../rules/yard { Dog }
import ./frame { Spot }
import ./post { Cart }

const badge_spacing = 34.0

// A badge goes on the sidewalk at either end of its line if there's room, and otherwise further in.
// It only makes way for earlier ones, so none of them moves when a line is added.
fn place_badges(rolls: [Roll]) -> List<Spot> {
  var placed = List<Spot>()
  for roll in rolls {
    roomiest = badge_choices(roll.line).min_by(spot => crowding(spot, placed))
    placed.push(roomiest else panic("a line has two ends"))
  }

  placed
}

fn badge_choices(line: Line) -> List<Spot> {
  length = max(line.from.distance(line.to), 1.0)
  [-27.0, 10.0, 46.0, 82.0, 118.0]
    .filter(inset => inset < length)
    .flat_map(inset => [Spot.along(line, 1.0 - inset / length), Spot.along(line, inset / length)])
}

fn crowding(spot: Spot, placed: [Spot]) -> F64 {
  placed.sum(other => max(badge_spacing - other.distance(spot), 0.0))
}

pub view Stroke(line: Line, ...line) {
  <line x1={line.from.x} y1={line.from.y} x2={line.to.x} y2={line.to.y} .../>
}

// Once there are rings, the lines that they explain fade, and the others get a tag. While one roll
// is picked, all the others fade.
pub view Tracks(rolls: List<Roll>, rings: List<Dog>, picked: Size? = none) {
  live badges = place_badges(rolls)

  for i, roll in rolls key i {
    fits = not rings.is_empty() and roll.unexplained(rings) == 0
    <Stroke
      class="track barks-{roll.barks}"
      class.fits={fits}
      class.picked={picked == i}
      class.dimmed={(picked else i) != i}
      line={roll.line}
    />
  }
  for i, roll in rolls key i {
    spot = @badges.get(i) else continue
    <Badge
      spot={spot}
      barks={roll.barks}
      unexplained={if rings.is_empty() { none } else { roll.unexplained(rings) }}
      class.picked={picked == i}
      class.dimmed={(picked else i) != i}
    />
  }
}

view Badge(spot: Spot, barks: Size, unexplained: Int?, ...g) {
  // The tag is on the side toward the middle of the yard, where it can't be cut off.
  tag_x = if spot.x < F64(yard_width / 2) { 12 } else { -12 }
  tag_y = if spot.y < F64(yard_depth / 2) { 15 } else { -15 }

  <g class="count barks-{barks}" transform={spot.placement()} ...>
    <g class="face" class.fits={unexplained == 0}>
      <circle r="13"/>
      <text>"{barks}"</text>
      if unexplained is some(owed) and owed != 0 {
        <g class="tag" class.too-many={owed < 0} transform="translate({tag_x} {tag_y})">
          <rect x="-11" y="-8" width="22" height="16" rx="6"/>
          <text>
            {if owed > 0 { "+{owed}" } else { "−{-owed}" }}
          </text>
        </g>
      }
    </g>
  </g>
}

pub view Aim(pivot: Place, line: Line?) {
  if line is some(aimed) {
    <Stroke class="aim" line={aimed}/>
    <Cart spot={Spot(aimed.from)} degrees={heading(aimed)}/>
  }
  <circle class="pivot" cx={pivot.x} cy={pivot.y} r="6"/>
}

pub view RollingCart(line: Line, progress: F64) {
  spot = Spot.along(line, progress)

  <line class="wake" x1={line.from.x} y1={line.from.y} x2={spot.x} y2={spot.y}/>
  <Cart spot={spot} degrees={heading(line)}/>
}

fn heading(line: Line) -> F64 {
  F64(line.to.y - line.from.y).atan2(F64(line.to.x - line.from.x)).to_degrees()
}

// This is a caption at the top of the picture, so that nobody takes its place for a dog's.
pub view Shout(barks: Size) {
  half_width = 20 + 50 * max(barks, 1)

  <g class="shout barks-{barks}" transform="translate({yard_width / 2} -22)" aria-hidden="true">
    <g class="bubble">
      <rect x={-half_width} y="-20" width={2 * half_width} height="40" rx="20"/>
      <text>
        {if barks == 0 { "Silence." } else { "Woof! ".repeat(barks) }}
      </text>
    </g>
  </g>
}
