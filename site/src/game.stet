// The visit that's being played, and the moves that change it.
import extra/undo
import ./cart_run
import ./finale
import ./presses { Deliberate }
import ./rules/geometry { Line }
import ./rules/sketch { Sketch }
import ./rules/straightening { straightened }
import ./rules/street { Address }
import ./rules/visit { Visit }
import ./saved
import ./travel

pub var current = saved.book.resume(travel.destination())

// A sketch with more rings than this wouldn't be resumed.
tested claim @current.sketch.rings.size <= @current.address.street.dogs

// Drawing can be undone, but a roll can't, since it has already been heard.
pub var history = undo.History<Sketch>.new()

pub live revealed = @current.revealed()

pub fn open(address: Address) {
  cart_run.skip()
  finale.skip()
  @history.clear()
  @current = saved.book.resume(address)
}

// Takes up the moves that another tab has made in this yard.
pub fn catch_up() {
  address = @current.address
  if saved.book.has_visited(address) and saved.book.resume(address) != @current { open(address) }
}

// Makes a move and saves it. If this tab has missed another's moves, that would erase them, so it
// shows those instead, and returns false.
fn play(move: fn(edit Visit)) -> Bool {
  shown = copy @current
  saved.refresh()
  if @current != shown { return false }

  move(edit @current)

  // Saving makes this the yard to resume, which a move that changed nothing shouldn't do.
  if @current != shown { saved.write(@current) }
  true
}

pub fn roll(line: Line) {
  if @current.can_roll() and play(visit => visit.roll(line)) { cart_run.play() }
}

pub fn redraw(sketch: Sketch) {
  if sketch == @current.sketch { return }
  @history.record(@current.sketch)
  keep(sketch)
}

fn keep(take sketch: Sketch) { _ = play(visit => visit.redraw(sketch)) }

pub fn remove_ring(index: Int) {
  var sketch = copy @current.sketch
  if index < sketch.rings.size { _ = sketch.rings.remove(index) }
  redraw(sketch)
}

pub fn clear_walk() { redraw(Sketch { rings: @current.sketch.rings }) }

pub fn straighten_walk() { redraw(straightened(@current.sketch, @current.mailboxes())) }

pub fn undo_drawing() {
  var sketch = @current.sketch
  @history.undo(edit sketch)
  keep(sketch)
}

pub fn redo_drawing() {
  var sketch = @current.sketch
  @history.redo(edit sketch)
  keep(sketch)
}

// The press isn't read. Only presses.stet can make a Deliberate, so no caller can set off without
// first asking it whether this is the second of two presses.
pub fn set_off(_press: Deliberate) {
  if play(visit => visit.set_off()) and @current.has_set_off { finale.play() }
}
