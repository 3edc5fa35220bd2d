// Playing by the keyboard: shortcuts for the whole page, and a cursor for the yard.
import widgets/shortcuts { Command }
import ./game
import ./hand { Tool }

pub type Shortcut = pick_up(Tool) | undo | redo | cancel

pub const commands: List<Command<Shortcut>> = [
  Command { id: Shortcut.pick_up(:roll), label: "Roll", keys: "1" },
  Command { id: Shortcut.pick_up(:mark), label: "Mark", keys: "2" },
  Command { id: Shortcut.pick_up(:walk), label: "Walk", keys: "3" },
  Command { id: Shortcut.undo, label: "Undo", keys: "mod+z" },
  Command { id: Shortcut.redo, label: "Redo", keys: "mod+shift+z" },
  Command { id: Shortcut.cancel, label: "Cancel a drag", keys: "escape" },
]

var listener = shortcuts.Listener()

pub fn press_on_page(event: KeyEvent) {
  shortcut = @listener.press(event, commands) else return
  hand.cancel()
  match shortcut {
    :pick_up(tool) => hand.pick_up(tool)
    :undo => game.undo_drawing()
    :redo => game.redo_drawing()
    :cancel => {}
  }
}

pub fn press_on_yard(event: KeyEvent) {
  if event.alt or event.ctrl or event.meta or game.current.has_set_off { return }

  inches = if event.shift { 2 } else { 12 }
  match event.key {
    "ArrowLeft" => hand.nudge(-inches, 0)
    "ArrowRight" => hand.nudge(inches, 0)
    "ArrowUp" => hand.nudge(0, -inches)
    "ArrowDown" => hand.nudge(0, inches)
    "Enter" | " " => if not event.repeat { hand.press_enter() }
    else => return
  }

  event.prevent_default()
}
