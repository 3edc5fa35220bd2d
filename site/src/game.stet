// The visit that's being played, and the moves that change it.
import extra/undo
import ./rules/geometry { Line }
import ./rules/sketch { Sketch }
import ./rules/street { Address }
import ./rules/visit { Visit }
import ./timing { Stopwatch }

const first_address = Address { street: :puppy, number: 3 }
const seconds_to_roll = 0.7

pub var current = Visit(first_address)

// Drawing can be undone, but a roll can't, since it has already been heard.
pub var history = undo.History<Sketch>.new()

// How far the cart has gone along its line, from 0 to 1, if it's rolling.
pub var cart_progress: F64? = none

// Dogs are heard only once the cart has stopped, or the timing would show where they are.
pub live heard =
  @current.rolls[..@current.rolls.size - (if @cart_progress is none { 0 } else { 1 })].list()

pub fn roll(line: Line) {
  if not @current.can_roll() { return }
  @current.roll(line)
  run_cart()
}

// This goes on running for as long as the barks are shown.
pub action run_cart() {
  restart if running

  var stopwatch = Stopwatch {}
  while stopwatch.seconds < seconds_to_roll {
    @cart_progress = stopwatch.seconds / seconds_to_roll
    stopwatch.tick(await Window.next_frame())
  }

  @cart_progress = none
  await sleep(1.6s)
}

pub fn redraw(sketch: Sketch) {
  if sketch == @current.sketch { return }
  @history.record(@current.sketch)
  @current.redraw(sketch)
}

pub fn remove_ring(index: Int) {
  var sketch = copy @current.sketch
  if index < sketch.rings.size { _ = sketch.rings.remove(index) }
  redraw(sketch)
}

pub fn clear_walk() { redraw(Sketch { rings: @current.sketch.rings }) }

pub fn undo_drawing() {
  var sketch = @current.sketch
  @history.undo(edit sketch)
  @current.redraw(sketch)
}

pub fn redo_drawing() {
  var sketch = @current.sketch
  @history.redo(edit sketch)
  @current.redraw(sketch)
}
