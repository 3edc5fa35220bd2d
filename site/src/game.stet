// The visit that's being played, and the moves that change it.
import extra/undo
import ./picture/journey { Journey }
import ./presses { Deliberate }
import ./rules/geometry { Line }
import ./rules/sketch { Sketch }
import ./rules/straightening { straightened }
import ./rules/street { Address }
import ./rules/visit { Visit }
import ./saved
import ./sound
import ./timing { Stopwatch }
import ./travel

const seconds_to_roll = 0.7
const seconds_to_mow = 1.6
const inches_walked_a_second = 210.0
const most_seconds_to_walk = 12.0

pub var current = saved.book.resume(travel.destination())

// A sketch with more rings than this wouldn't be resumed.
tested claim @current.sketch.rings.size <= @current.address.street.dogs

// Drawing can be undone, but a roll can't, since it has already been heard.
pub var history = undo.History<Sketch>.new()

// How far the cart has gone along its line, from 0 to 1, if it's rolling.
pub var cart_progress: F64? = none

// Once the carrier has set off, these go from 0 to 1, one after the other.
pub var walked = 1.0
pub var mown = 1.0

pub live revealed = @current.revealed()
pub live trip = Journey(@current.sketch, @revealed?.dogs else [])

// Dogs are heard only once the cart has stopped, or the timing would show where they are.
pub live heard =
  @current.rolls[..@current.rolls.size - (if @cart_progress is none { 0 } else { 1 })].list()

pub fn open(address: Address) {
  run_cart.stop()
  @cart_progress = none
  skip_finale()
  @history.clear()
  @current = saved.book.resume(address)
}

// Takes up the moves that another tab has made in this yard.
pub fn catch_up() {
  address = @current.address
  if saved.book.has_visited(address) and saved.book.resume(address) != @current { open(address) }
}

// Makes a move and saves it. If this tab has missed another's moves, that would erase them, so it
// shows those instead, and returns false.
fn play(move: fn(edit Visit)) -> Bool {
  shown = copy @current
  saved.refresh()
  if @current != shown { return false }

  move(edit @current)

  // Saving makes this the yard to resume, which a move that changed nothing shouldn't do.
  if @current != shown { saved.write(@current) }
  true
}

pub fn roll(line: Line) {
  if not @current.can_roll() or not play(visit => visit.roll(line)) { return }
  sound.rumble()
  run_cart()
}

// This goes on running for as long as the barks are shown.
pub action run_cart() {
  restart if running

  var stopwatch = Stopwatch {}
  while stopwatch.seconds < seconds_to_roll {
    @cart_progress = stopwatch.seconds / seconds_to_roll
    stopwatch.tick(await Window.next_frame())
  }

  @cart_progress = none
  if @heard.last() is some(latest) { sound.bark(latest.barks) }
  await sleep(1.6s)
}

pub fn redraw(sketch: Sketch) {
  if sketch == @current.sketch { return }
  @history.record(@current.sketch)
  keep(sketch)
}

fn keep(take sketch: Sketch) { _ = play(visit => visit.redraw(sketch)) }

pub fn remove_ring(index: Int) {
  var sketch = copy @current.sketch
  if index < sketch.rings.size { _ = sketch.rings.remove(index) }
  redraw(sketch)
}

pub fn clear_walk() { redraw(Sketch { rings: @current.sketch.rings }) }

pub fn straighten_walk() { redraw(straightened(@current.sketch, @current.mailboxes())) }

pub fn undo_drawing() {
  var sketch = @current.sketch
  @history.undo(edit sketch)
  keep(sketch)
}

pub fn redo_drawing() {
  var sketch = @current.sketch
  @history.redo(edit sketch)
  keep(sketch)
}

// The press isn't read. Only presses.stet can make a Deliberate, so no caller can set off without
// first asking it whether this is the second of two presses.
pub fn set_off(_press: Deliberate) {
  if play(visit => visit.set_off()) and @current.has_set_off { play_finale() }
}

pub action play_finale() {
  skip if running

  seconds_to_walk = (@trip.length() / inches_walked_a_second).clamp(0.5, most_seconds_to_walk)
  var stopwatch = Stopwatch {}
  loop {
    @walked = min(stopwatch.seconds / seconds_to_walk, 1.0)
    @mown = ((stopwatch.seconds - seconds_to_walk) / seconds_to_mow).clamp(0.0, 1.0)
    if @mown >= 1.0 { return }
    stopwatch.tick(await Window.next_frame())
  }
}

pub fn skip_finale() {
  play_finale.stop()
  @walked = 1.0
  @mown = 1.0
}
