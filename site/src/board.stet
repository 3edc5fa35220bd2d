// The picture of the yard, on which the game is played.
import ./cart_run
import ./finale { Finale }
import ./game
import ./hand
import ./hand/adjusting
import ./hand/marking
import ./hand/rolling
import ./hunches { Hunches }
import ./keys
import ./panel/log
import ./picture/chalk { Corners, Rings, Walk }
import ./picture/frame { Spot }
import ./picture/invitation { Invitation }
import ./picture/post { Carrier, Mailbox }
import ./picture/scale { Scale }
import ./picture/scenery { Backdrop, Fence }
import ./picture/tracks { Aim, RollingCart, Shout, Tracks }
import ./pointers
import ./rules/yard { gate }

pub view Board() {
  <div class="board">
    <Backdrop/>
    <svg
      id="yard"
      class.finished={game.current.has_set_off}
      class.moving={marking.grip is some(:stake(_)) or adjusting.grip is not none}
      class.stretching={marking.grip is some(:rim(_))}
      viewBox={frame.view_box}
      role="application"
      aria-label="The yard. The arrow keys move a cursor, and Enter uses the tool."
      tabindex="0"
      on.mount={pointers.watch_for_pinches()}
      on.keydown={keys.press_on_yard(event)}
      on.blur={hand.cancel()}
      on.pointerdown={pointers.press(event)}
      on.pointermove={pointers.move(event)}
      on.pointerup={pointers.lift(event)}
      on.pointercancel={pointers.lift(event, is_interrupted: true)}
    >
      <g class="drawing">
        if game.revealed is some(mown_yard) { <Finale yard={mown_yard}/> } else { <Survey/> }
      </g>
    </svg>
    <Scale/>
  </div>
}

// The yard while the grass is tall. Nothing here is drawn from the dogs.
view Survey() {
  <Hunches/>
  <Fence/>
  <Tracks rolls={cart_run.heard} rings={hand.draft.rings} picked={log.picked}/>
  <Rings rings={hand.draft.rings} has_handles={hand.mode == :mark}/>
  <Walk sketch={hand.draft}/>
  for i, mailbox in game.current.mailboxes() key i {
    <Mailbox
      spot={Spot(mailbox)}
      state={if hand.draft.stops.has(mailbox) { :on_walk } else { :waiting }}
    />
  }
  <Carrier spot={Spot(gate)}/>
  if hand.mode == :adjust {
    <Corners
      stops={hand.draft.stops}
      mailboxes={game.current.mailboxes()}
      held={adjusting.held_corner}
    />
  }
  if game.current.rolls.is_empty()
      and hand.mode == :roll
      and rolling.pivot is none
      and not hand.is_using_keys {
    <Invitation dogs={game.current.address.street.dogs}/>
  }
  if hand.is_using_keys {
    <path
      class="cursor"
      d="M-18 0h12m12 0h12M0 -18v12m0 12v12"
      transform={Spot(hand.cursor).placement()}
    />
  }
  if rolling.pivot is some(pivot) { <Aim pivot={pivot} line={rolling.aimed_line}/> }
  if game.current.rolls.last() is some(roll) {
    if cart_run.progress is some(progress) {
      <RollingCart line={roll.line} progress={progress}/>
    } else if cart_run.play.running {
      <Shout barks={roll.barks}/>
    }
  }
}
