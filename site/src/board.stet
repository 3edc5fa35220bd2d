// The picture of the yard, on which the game is played.
import ./game
import ./picture/frame { Spot }
import ./picture/post { Carrier, Mailbox }
import ./picture/scenery { Backdrop, Fence }
import ./rules/yard { gate }

pub view Board() {
  <div class="board">
    <Backdrop/>
    <svg id="yard" viewBox={frame.view_box} role="application" aria-label="The yard">
      <Fence/>
      for i, mailbox in game.current.yard.mailboxes key i {
        <Mailbox spot={Spot(mailbox)} state={:waiting}/>
      }
      <Carrier spot={Spot(gate)}/>
    </svg>
  </div>
}
