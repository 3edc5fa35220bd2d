// The parts of the picture that are the same in every yard, and so can't give a dog away.
import random { Rng }
import ../rules/geometry { yard_depth, yard_width }
import ../rules/yard { gate }
import ./frame { sidewalk }

const row_spacing = 18
const shades = 4

// The blades of one shade, in one row of tufts.
data Blades { shade: Int, outline: Text }

fn grow_grass() -> List<Blades> {
  var rng = random.new(1), grass = List<Blades>()
  for y in 24..=yard_depth by row_spacing {
    var row = List.filled_by(shades, shade => Blades { shade, outline: "" })
    for x in 10..yard_width - 6 by 14 {
      // The shades come in drifts, as if a wind were combing the grass.
      drift = (F64(x) / 95.0 + F64(y) / 60.0).sin() + (F64(x) / 47.0 - F64(y) / 83.0).sin()
      shade = (1.2 + 0.35 * drift + 1.6 * rng.float()).to_int_clamped(0, shades - 1)
      row[shade].outline.add(tuft(x + rng.between(-4, 4), y - rng.below(12), edit rng))
    }

    grass.append(row)
  }

  grass
}

fn tuft(x: Int, y: Int, edit rng: Rng) -> Text {
  var outline = ""
  for side in -1..=1 {
    (lean, tall) = (side * 7 + rng.between(-1, 6), rng.between(20, 32))
    outline.add(
      "M{x + side * 3} {y}q0 {-tall / 2} {lean} {-tall}q{4 - lean} {tall / 2} {4 - lean} {tall}z"
    )
  }

  outline
}

// This has an <svg> to itself, so that the grass isn't painted again whenever something moves.
pub view Backdrop() {
  <svg class="backdrop" viewBox={frame.view_box} aria-hidden="true">
    <clipPath id="fenced"><rect width={yard_width} height={yard_depth}/></clipPath>
    <rect class="sidewalk" x={-sidewalk} y={-sidewalk} width={frame.width} height={frame.height}/>
    <path class="joints" d="M0 -24H722M0 624H722M-24 0V602M744 0V602"/>
    <rect class="undergrowth" width={yard_width} height={yard_depth}/>
    <g clip-path="url(#fenced)">
      for i, blades in grow_grass() key i {
        <path class="shade-{blades.shade}" d={blades.outline}/>
      }
    </g>
  </svg>
}

fn pickets(from: Int, to: Int, y: Int) -> Text {
  var outline = ""
  for x in from..=to by 12 { outline.add("M{x - 4} {y + 8}v-14l4 -5l4 5v14z") }
  outline
}

pub view Fence() {
  (gate_left, gate_right) = (gate.x - 36, gate.x + 36)
  rails = "M{gate_left} {yard_depth}H0V0H{yard_width}V{yard_depth}H{gate_right}"

  <rect class="doorstep" x={gate.x - 30} y={gate.y - 14} width="60" height="52" rx="16"/>
  <path class="fence-shadow" d={rails} transform="translate(3 6)"/>
  <path class="rails" d={rails}/>
  <path class="posts" d="M0 10V{yard_depth}M{yard_width} 10V{yard_depth}"/>
  <path class="pickets" d={pickets(0, yard_width, 0)}/>
  <path
    class="pickets"
    d={pickets(0, gate_left, yard_depth) + pickets(gate_right, yard_width, yard_depth)}
  />
}
