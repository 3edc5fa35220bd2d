// Rings and walks, which are drawn over the grass.
import ../rules/geometry { Point }
import ../rules/sketch { Sketch }
import ../rules/yard { Dog, elbow_room, gate }
import ../wording { ring_letter }
import ./frame { Spot }
import ./tracks { Stroke }

pub view Rings(rings: List<Dog>, has_handles: Bool = false, is_faint: Bool = false) {
  for i, ring in rings key i {
    <g class="ring" class.faint={is_faint} transform={Spot(ring.stake).placement()}>
      <circle class="rim" r={ring.rope}/>
      if has_handles {
        for degrees in [45, 135, 225, 315] {
          <circle class="handle" cx={ring.rope} r="5" transform="rotate({degrees})"/>
        }
      }
      <circle class="handle" r="11"/>
      <text>{ring_letter(i)}</text>
    </g>
  }
}

// The walk is a strip that's mown through the tall grass.
pub view Walk(sketch: Sketch) {
  live points = frame.polyline([gate] + sketch.stops)

  <polyline class="swath" points={@points}/>
  for i, leg in sketch.legs() key i {
    if sketch.crosses_a_ring(leg) { <Stroke class="risky" line={leg}/> }
  }
  <polyline class="footsteps" points={@points}/>
}

// A handle for each stop that isn't at a mailbox.
pub view Corners(stops: List<Point>, mailboxes: List<Point>, held: Size?) {
  for i, stop in stops key i {
    if mailboxes.has(stop) { continue }
    <circle class="corner" class.held={held == i} cx={stop.x} cy={stop.y} r="8"/>
  }
}

// The route that the yard was kept for, at its full width.
pub view SafeRoute(corners: List<Point>) {
  <polyline class="safe-route" points={frame.polyline(corners)} stroke-width={2 * elbow_room}/>
  <polyline class="footsteps" points={frame.polyline(corners)}/>
}
