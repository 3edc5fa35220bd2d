// What the player has drawn.
import ../rules/yard { Dog }
import ../wording { ring_letter }
import ./frame { Spot }

pub view Rings(rings: List<Dog>, has_handles: Bool = false) {
  for i, ring in rings key i {
    <g class="ring" transform={Spot(ring.stake).placement()}>
      <circle class="rim" r={ring.rope}/>
      if has_handles {
        for degrees in [45, 135, 225, 315] {
          <circle class="handle" cx={ring.rope} r="5" transform="rotate({degrees})"/>
        }
      }
      <circle class="handle" r="11"/>
      <text>{ring_letter(i)}</text>
    </g>
  }
}
