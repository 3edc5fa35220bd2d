// Where the player's hand is on the yard, and which tool is in it. What a tool does, from press to
// release, is in its own file in hand/. A drag changes nothing in the game until it's let go, so
// one that's interrupted can simply be forgotten.
import ./game
import ./hand/adjusting
import ./hand/drawing
import ./hand/marking
import ./hand/rolling
import ./rules/geometry { Place, yard_depth, yard_width }

pub table Tool | title: Str {
  roll         | "Roll"
  mark         | "Mark"
  walk         | "Walk"
}

// The ways to use a tool. It starts in its first.
pub table Mode | title: Str | tool: Tool {
  roll         | "Roll"     | :roll
  mark         | "Mark"     | :mark
  draw         | "Draw"     | :walk
  adjust       | "Adjust"   | :walk
}

pub fn Tool.modes(self) -> List<Mode> { Mode.all.filter(mode => mode.tool == self) }

pub data Drag { from: Place, to: Place }

// What a tool is told. Enter lets go of any drag, so a tool hears `enter` only when there's none.
pub type Gesture = press | drag(Drag) | release(Drag) | cancel | enter

pub var mode = Mode.roll
pub var is_using_keys = false

// Where the hand points, which may be beyond the fence.
pub var pointer = Place { x: yard_width / 2, y: yard_depth / 2 }

var pressed_at: Place? = none

// Rings, walks and the keys stay inside the fence.
pub live cursor = @pointer.nearest_point()

pub live drag = @pressed_at.map(from => Drag { from, to: @pointer })

// Where the drag began, or where one would begin now.
pub live start = @pressed_at else @pointer

// The sketch as it shows, with what the drag has done to it so far.
pub live draft = match @mode {
  :roll => game.current.sketch
  :mark => marking.draft()
  :draw => drawing.draft()
  :adjust => adjusting.draft()
}

fn tell_tool(gesture: Gesture) {
  match @mode {
    :roll => rolling.follow(gesture)
    :mark => marking.follow(gesture)
    :draw => drawing.follow(gesture)
    :adjust => adjusting.follow(gesture)
  }
}

pub fn pick_up(tool: Tool) {
  set_mode(if tool == @mode.tool { @mode } else { tool.modes()[0] })
}

pub fn set_mode(next: Mode) {
  cancel()
  @mode = next
}

pub fn press(place: Place) {
  @pointer = place
  @pressed_at = place
  tell_tool(:press)
}

pub fn move(place: Place) {
  @is_using_keys = false
  @pointer = place
  if @drag is some(drag) { tell_tool(:drag(drag)) }
}

pub fn release() {
  if @drag is some(drag) { tell_tool(:release(drag)) }
  @pressed_at = none
}

pub fn cancel() {
  tell_tool(:cancel)
  @pressed_at = none
}

pub fn click(place: Place) {
  press(place)
  release()
}

pub fn nudge(right: Int, down: Int) {
  next = Place { x: @cursor.x + right, y: @cursor.y + down }
  move(Place(next.nearest_point()))
  @is_using_keys = true
}

pub fn press_enter() {
  @is_using_keys = true
  if @drag is none { tell_tool(:enter) } else { release() }
}
