// Drawings of the postal service. Each stands on the spot that it's given.
import ./frame { Spot }

pub type MailboxState = waiting | on_walk | delivered

pub view Mailbox(spot: Spot, state: MailboxState) {
  <g class="mailbox is-{state.name}" transform={spot.placement()}>
    <ellipse class="stone" rx="14" ry="9"/>
    <g class="upright">
      <rect fill="#9a6b3f" x="-2.5" y="-13" width="5" height="13"/>
      <path class="box" d="M-16 -12v-10a9 9 0 0 1 9 -9h14a9 9 0 0 1 9 9v10z"/>
      <path class="door" d="M-16 -12v-10a7 9 0 0 1 14 0v10z"/>
      <path class="flag" d="M6 -19v-19h10v7h-8v12z"/>
      if state == :delivered {
        <path class="letter" d="M-26 -28h18v12h-18zl9 7l9 -7l-9 7"/>
      }
    </g>
  </g>
}

pub type Pose = standing | walking | caught | finished

pub view Carrier(spot: Spot, pose: Pose = :standing) {
  <g class="carrier {pose.name}" transform={spot.placement()}>
    <ellipse class="shadow" rx="12" ry="4"/>
    <g class="upright">
      <path class="leg" d="M-3 -14v13"/>
      <path class="leg back" d="M3 -14v13"/>
      <rect fill="#8db8ee" x="-8" y="-30" width="16" height="18" rx="6"/>
      <path stroke="#7a4a22" stroke-width="2.5" d="M5 -29l-12 12"/>
      <rect fill="#b9793c" x="-15" y="-20" width="12" height="10" rx="2"/>
      <circle fill="#e3a878" cy="-36" r="7.5"/>
      <path stroke-width="2" d="M-2.5 -35h0M3 -35h0"/>
      <path class="cap" d="M-8 -39a8 7.5 0 0 1 16 -1l4 1z"/>
    </g>
  </g>
}

// The cart is seen from above.
pub view Cart(spot: Spot, degrees: F64) {
  <g class="cart" transform="{spot.placement()} rotate({degrees})">
    <path stroke-width="5" d="M-14 -15h7M7 -15h7M-14 15h7M7 15h7"/>
    <path fill="none" stroke="#e8e8e8" stroke-width="3" d="M-18 -9h-10v18h10"/>
    <rect fill="#f3e7c8" x="-19" y="-13" width="38" height="26" rx="5"/>
    <rect fill="#3f73bd" x="-14" y="-8" width="28" height="16" rx="2"/>
  </g>
}
