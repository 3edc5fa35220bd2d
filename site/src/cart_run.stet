// The cart's run along the latest line. That roll has been saved already, and this only plays it
// out.
import ./game
import ./sound
import ./timing { Stopwatch }

const seconds_to_roll = 0.7

// How far the cart has gone along its line, from 0 to 1, if it's rolling.
pub var progress: F64? = none

// Dogs are heard only once the cart has stopped, or the timing would show where they are.
pub live heard =
  game.current.rolls[..game.current.rolls.size - (if @progress is none { 0 } else { 1 })].list()

// This goes on running for as long as the barks are shown.
pub action play() {
  restart if running

  sound.rumble()
  var stopwatch = Stopwatch {}
  while stopwatch.seconds < seconds_to_roll {
    @progress = stopwatch.seconds / seconds_to_roll
    stopwatch.tick(await Window.next_frame())
  }

  @progress = none
  if @heard.last() is some(latest) { sound.bark(latest.barks) }
  await sleep(1.6s)
}

pub fn skip() {
  play.stop()
  @progress = none
}
