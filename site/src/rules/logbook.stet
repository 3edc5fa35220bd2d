// What's saved in the browser. It has the player's moves, but neither the dogs nor the counts of
// barks. Those are worked out again by playing the moves, so a saved game can't break the rules.
import json { Json }
import ./geometry { Line }
import ./sketch { Sketch }
import ./street { Address, Street }
import ./visit { Visit }

const most_entries = 50

pub data Entry { address: Address, lines: List<Line>, sketch: Sketch, has_set_off: Bool }

pub spec fn Entry.records(self, visit: Visit) -> Bool {
  @address == visit.address
    and @lines == visit.rolls.map(roll => roll.line)
    and @sketch == visit.sketch
    and @has_set_off == visit.has_set_off
}

// The latest entry is last. `best` has the most stamps from one visit, by the name of the street.
pub data Logbook { entries: List<Entry> = [], best: Map<Text, Int> = Map() }
Logbook is Json

fn Logbook.entry_for(self, address: Address) -> read Entry? {
  @entries.last_where(entry => entry.address == address)
}

pub fn Logbook.write(edit self, visit: Visit) {
  claim @entry_for(visit.address) is some(saved) and saved.records(visit)

  // The other yards' entries stay as they were, except that the oldest of 50 is pushed out.
  spec others = (old @entries).filter(entry => entry.address != visit.address)
  claim @entries[..@entries.size - 1] == others[(if others.size < 50 { 0 } else { 1 })..]

  // A street's best never falls, and only rises to what a visit there has earned.
  claim every other: Street {
    @best_on(other)
      == if other == visit.address.street {
        max(old @best_on(other), visit.stamps().size)
      } else {
        old @best_on(other)
      }
  }

  (address, street) = (visit.address, visit.address.street)
  lines = visit.rolls.map(roll => roll.line)
  @entries.retain(entry => entry.address != address)
  @entries.push(Entry { address, lines, sketch: visit.sketch, has_set_off: visit.has_set_off })
  if @entries.size > most_entries { _ = @entries.remove(0) }
  @best[street.name] = max(@best_on(street), visit.stamps().size)
}

pub fn Logbook.best_on(self, street: Street) -> Int { @best.get(street.name) else 0 }

pub fn Logbook.has_visited(self, address: Address) -> Bool {
  @entries.any(entry => entry.address == address)
}

// The street's latest visit, unless that's over.
pub fn Logbook.unfinished_on(self, street: Street) -> Address? {
  latest = try @entries.last_where(entry => entry.address.street == street)
  if latest.has_set_off { none } else { latest.address }
}

// The visit as it was left, or a new one.
pub fn Logbook.resume(self, address: Address) -> Visit {
  // Whatever is in the logbook, even if it was written by hand, the dogs are this address's.
  claim result.address == address and identical(result.hidden_yard(), address.lay_out())

  // A saved visit comes back just as it was. The page never draws more rings than there are dogs.
  claim every left: Visit {
    if @entry_for(address) is some(saved)
        and saved.records(left)
        and left.sketch.rings.size <= address.street.dogs {
      result == left
    }
  }

  claim if not @has_visited(address) { result == Visit(address) }

  var visit = Visit(address)
  entry = @entry_for(address) else return visit
  for done, line in entry.lines {
    invariant visit.rolls.size == min(done, address.street.most_rolls())
    invariant every i in 0..visit.rolls.size { visit.rolls[i].line == entry.lines[i] }

    visit.roll(line)
  }

  if entry.sketch.rings.size <= address.street.dogs { visit.redraw(entry.sketch) }
  if entry.has_set_off { visit.set_off() }
  visit
}
