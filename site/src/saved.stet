// What the browser keeps from one day to the next.
import json { Json }
import storage
import ./game
import ./rules/logbook { Logbook }
import ./rules/visit { Visit }

live book_slot = storage.slot("logbook", Logbook {}, on.outside_change: game.catch_up())

pub live book = @book_slot.value
pub live has_failed = @book_slot.has_failed

// A tab that's frozen misses what the others save. This makes the game catch up with that.
pub fn refresh() { @book_slot.read_again() }

pub fn write(visit: Visit) { @book_slot.change(it => it.write(visit)) }

pub data Settings { shows_hunches: Bool = true, has_sound: Bool = true }
Settings is Json

live settings_slot = storage.slot("settings", Settings {})

pub live settings = @settings_slot.value

pub fn toggle_hunches() {
  @settings_slot.change(it => it.shows_hunches = not it.shows_hunches)
}

pub fn toggle_sound() { @settings_slot.change(it => it.has_sound = not it.has_sound) }
