// What's saved in the browser. It has the player's moves, but neither the dogs nor the counts of
// barks. Those are worked out again by playing the moves, so a saved game can't break the rules.
import json { Json }
import ./geometry { Line }
import ./sketch { Sketch }
import ./street { Address, Street }
import ./visit { Visit }

const most_entries = 50

pub data Entry { address: Address, lines: List<Line>, sketch: Sketch, has_set_off: Bool }

// The latest entry is last. `best` has the most stamps from one visit, by the name of the street.
pub data Logbook { entries: List<Entry> = [], best: Map<Text, Int> = Map() }
Logbook is Json

pub fn Logbook.write(edit self, visit: Visit) {
  (address, street) = (visit.address, visit.address.street)
  lines = visit.rolls.map(roll => roll.line)
  @entries.retain(entry => entry.address != address)
  @entries.push(Entry { address, lines, sketch: visit.sketch, has_set_off: visit.has_set_off })
  if @entries.size > most_entries { _ = @entries.remove(0) }
  @best[street.name] = max(@best_on(street), visit.stamps().size)
}

pub fn Logbook.best_on(self, street: Street) -> Int { @best.get(street.name) else 0 }

pub fn Logbook.has_visited(self, address: Address) -> Bool {
  @entries.any(entry => entry.address == address)
}

// The street's latest visit, unless that's over.
pub fn Logbook.unfinished_on(self, street: Street) -> Address? {
  latest = try @entries.last_where(entry => entry.address.street == street)
  if latest.has_set_off { none } else { latest.address }
}

// The visit as it was left, or a new one.
pub fn Logbook.resume(self, address: Address) -> Visit {
  var visit = Visit(address)
  entry = @entries.last_where(it => it.address == address) else return visit
  for line in entry.lines { visit.roll(line) }
  if entry.sketch.rings.size <= address.street.dogs { visit.redraw(entry.sketch) }
  if entry.has_set_off { visit.set_off() }
  visit
}
