// The mown lawn, and whatever stands on it. It shows only where the mower has been: first along
// the carrier's trail, and then up and down the whole yard as `mown` goes from 0 to 1.
import ../rules/geometry { yard_depth, yard_width }
import ./frame { Spot }

const stripes = 10
const stripe_width = yard_width / stripes

pub view Lawn(trail: List<Spot>, mown: F64, children: view()) {
  <mask id="mown" maskUnits="userSpaceOnUse" x="0" y="0" width={yard_width} height={yard_depth}>
    <polyline class="cut" points={trail.map(spot => "{spot.x},{spot.y}").join(" ")}/>
    for stripe in 0..stripes {
      // Each stripe starts a little after the one before, and from the opposite end.
      length = (mown * 4.0 - F64(stripe) / 3.0).clamp(0.0, 1.0) * F64(yard_depth)
      top = if stripe % 2 == 0 { 0.0 } else { F64(yard_depth) - length }
      <rect
        fill="white"
        x={stripe * stripe_width}
        y={top}
        width={stripe_width + 2}
        height={length}
      />
    }
  </mask>
  <WhereMown mown={mown} clip-path="url(#fenced)">
    <rect class="turf" width={yard_width} height={yard_depth}/>
    for stripe in 0..stripes / 2 {
      <rect class="stripe" x={2 * stripe * stripe_width} width={stripe_width} height={yard_depth}/>
    }
    children()
  </WhereMown>
}

// Hides its children wherever the Lawn's grass is still tall.
pub view WhereMown(mown: F64, children: view(), ...g) {
  <g class.half-mown={mown < 1.0} ...>children()</g>
}
