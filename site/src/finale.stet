// The yard once the carrier has set off. This is the only view that draws the real dogs.
import ./game
import ./picture/chalk { Rings, SafeRoute, Walk }
import ./picture/frame { Spot }
import ./picture/journey { is_straining }
import ./picture/kennel { Character, Patch, TetheredDog }
import ./picture/lawn { Lawn, WhereMown }
import ./picture/post { Carrier, Mailbox, Pose }
import ./picture/scenery { Fence }
import ./picture/tracks { Tracks }
import ./rules/yard { Yard, gate }
import ./sound

// What's drawn over the mown lawn.
pub table Overlay | title: Str {
  walk            | "My walk"
  rolls           | "My rolls"
  route           | "A safe route"
}

pub var overlay = Overlay.walk

pub fn show(choice: Overlay) { @overlay = choice }

task start_with_the_walk {
  restart on game.current.address

  @overlay = :walk
}

pub view Finale(yard: Yard) {
  live trail = game.trip.so_far(game.walked)
  live carrier = @trail.last() else Spot(gate)
  live dogs = yard.dogs
  live delivered = yard.mailboxes.filter(mailbox => @trail.has(Spot(mailbox)))
  live straining = @dogs.count(dog => is_straining(dog, @carrier))

  task chime_at_mailboxes {
    restart on @delivered

    if game.play_finale.running and not @delivered.is_empty() { sound.chime() }
  }

  task bark_at_carrier {
    run while game.play_finale.running and @straining > 0

    loop {
      sound.bark(@straining)
      await sleep(600ms)
    }
  }

  <Lawn trail={@trail} mown={game.mown}>
    for i, dog in @dogs key i { <Patch dog={dog}/> }
  </Lawn>
  <Fence/>
  <Rings rings={game.current.sketch.rings} is_faint={game.mown > 0.5}/>
  match @overlay {
    :walk => <Walk sketch={game.current.sketch}/>
    :rolls => <Tracks rolls={game.current.rolls} rings={[]}/>
    :route => <SafeRoute corners={yard.safe_route}/>
  }
  for i, mailbox in yard.mailboxes key i {
    <Mailbox
      spot={Spot(mailbox)}
      state={if @delivered.has(mailbox) { :delivered } else { :waiting }}
    />
  }
  <WhereMown mown={game.mown}>
    for i, dog in @dogs key i {
      <TetheredDog dog={dog} character={Character(game.current.address, i)} carrier={@carrier}/>
    }
  </WhereMown>
  <Carrier spot={@carrier} pose={pose()}/>
}

fn pose() -> Pose {
  if game.walked < 1.0 { return :walking }
  if game.trip.catcher is none { :finished } else { :caught }
}
