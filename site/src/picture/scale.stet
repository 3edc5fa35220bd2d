// A scale in feet. It has a curb to itself below the picture, since badges fill the sidewalks.
import ../rules/geometry { foot, yard_width }
import ./frame { sidewalk }

// There's a tick for every foot, and a longer one for every fifth.
fn ticks() -> Text {
  var outline = ""
  for x in 0..=yard_width by foot {
    outline.add("M{x} 0v{if x % (5 * foot) == 0 { 2 } else { 1 }}")
  }

  outline
}

// The ticks stretch with the yard, and the labels stay large enough to read.
pub view Scale() {
  <div
    class="scale"
    role="img"
    aria-label="A scale in feet. The yard is {yard_width / foot} feet wide."
  >
    <svg viewBox="{-sidewalk} 0 {frame.width} 2" preserveAspectRatio="none">
      <path d={ticks()}/>
    </svg>
    for x in 0..=yard_width by 10 * foot {
      <span style.left="{100.0 * F64(sidewalk + x) / F64(frame.width)}%">"{x / foot} ft"</span>
    }
  </div>
}
