// The yard once the carrier has set off. This is the only view that draws the real dogs.
import ./game
import ./picture/chalk { Rings, SafeRoute, Walk }
import ./picture/frame { Spot }
import ./picture/journey { Journey, is_straining }
import ./picture/kennel { Character, Patch, TetheredDog }
import ./picture/lawn { Lawn, WhereMown }
import ./picture/post { Carrier, Mailbox, Pose }
import ./picture/scenery { Fence }
import ./picture/tracks { Tracks }
import ./rules/yard { Yard, gate }
import ./sound
import ./timing { Stopwatch }

const inches_walked_a_second = 210.0
const most_seconds_to_walk = 12.0
const seconds_to_mow = 1.6

// Once the carrier has set off, these go from 0 to 1, one after the other.
var walked = 1.0
var mown = 1.0

pub live trip = Journey(game.current.sketch, game.revealed?.dogs else [])

// The walk has been saved and judged already, and this only plays it out.
pub action play() {
  skip if running

  seconds_to_walk = (@trip.length() / inches_walked_a_second).clamp(0.5, most_seconds_to_walk)
  var stopwatch = Stopwatch {}
  loop {
    @walked = min(stopwatch.seconds / seconds_to_walk, 1.0)
    @mown = ((stopwatch.seconds - seconds_to_walk) / seconds_to_mow).clamp(0.0, 1.0)
    if @mown >= 1.0 { return }
    stopwatch.tick(await Window.next_frame())
  }
}

pub fn skip() {
  play.stop()
  @walked = 1.0
  @mown = 1.0
}

// What's drawn over the mown lawn.
pub table Overlay | title: Str {
  walk            | "My walk"
  rolls           | "My rolls"
  route           | "A safe route"
}

pub var overlay = Overlay.walk

pub fn show(choice: Overlay) { @overlay = choice }

task start_with_the_walk {
  restart on game.current.address

  @overlay = :walk
}

pub view Finale(yard: Yard) {
  live trail = @trip.so_far(@walked)
  live carrier = @trail.last() else Spot(gate)
  live dogs = yard.dogs
  live delivered = yard.mailboxes.filter(mailbox => @trail.has(Spot(mailbox)))
  live straining = @dogs.count(dog => is_straining(dog, @carrier))

  task chime_at_mailboxes {
    restart on @delivered

    if play.running and not @delivered.is_empty() { sound.chime() }
  }

  task bark_at_carrier {
    run while play.running and @straining > 0

    loop {
      sound.bark(@straining)
      await sleep(600ms)
    }
  }

  <Lawn trail={@trail} mown={@mown}>
    for i, dog in @dogs key i { <Patch dog={dog}/> }
  </Lawn>
  <Fence/>
  <Rings rings={game.current.sketch.rings} is_faint={@mown > 0.5}/>
  match @overlay {
    :walk => <Walk sketch={game.current.sketch}/>
    :rolls => <Tracks rolls={game.current.rolls} rings={[]}/>
    :route => <SafeRoute corners={yard.safe_route}/>
  }
  for i, mailbox in yard.mailboxes key i {
    <Mailbox
      spot={Spot(mailbox)}
      state={if @delivered.has(mailbox) { :delivered } else { :waiting }}
    />
  }
  <WhereMown mown={@mown}>
    for i, dog in @dogs key i {
      <TetheredDog dog={dog} character={Character(game.current.address, i)} carrier={@carrier}/>
    }
  </WhereMown>
  <Carrier spot={@carrier} pose={pose()}/>
}

fn pose() -> Pose {
  if @walked < 1.0 { return :walking }
  if @trip.catcher is none { :finished } else { :caught }
}
