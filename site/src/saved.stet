// What the browser keeps from one day to the next.
import storage
import ./game
import ./rules/logbook { Logbook }
import ./rules/visit { Visit }

live slot = storage.slot("logbook", Logbook {}, on.outside_change: game.catch_up())

pub live book = @slot.value

pub fn write(visit: Visit) { @slot.change(it => it.write(visit)) }
