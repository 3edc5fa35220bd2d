// What the player draws on the yard: a ring for each dog that they think they've found, and a walk.
// Nothing here knows where the dogs really are.
import ./bending { a_leg_stays_safe, keeps_to, turning_for }
import ./geometry { Circle, Line, Point, foot, is_near }
import ./yard { Dog, gate }

// A ring is a guess at a dog. The walk goes from the gate to each stop in turn.
pub data Sketch { rings: List<Dog> = [], stops: List<Point> = [] }

// A walk that comes this near to a mailbox turns aside to stop there.
const mailbox_pull = 2 * foot

// A mailbox is drawn standing above its place in the yard, within this size. A safe route can
// have a corner two feet to its side or four feet above it, and moving that corner to the mailbox
// may send the walk into a dog. So these stop six inches short of those.
const box_height = 42
const box_half_width = 18

// Where the walk should go when the pointer is here. Pointing at a mailbox's drawing means the
// mailbox.
pub fn target_of(point: Point, mailboxes: [Point]) -> Point {
  claim if mailboxes.any(mailbox => is_on_mailbox(point, mailbox)) {
    mailboxes.has(result) and is_on_mailbox(point, result)
  } else {
    result == point
  }

  claim (result.x - point.x).abs() <= 18 and 0 <= result.y - point.y <= 42

  mailboxes.first_where(mailbox => is_on_mailbox(point, mailbox)) else point
}

fn is_on_mailbox(point: Point, mailbox: Point) -> Bool {
  claim result
    == (mailbox.x - 18 <= point.x <= mailbox.x + 18 and mailbox.y - 42 <= point.y <= mailbox.y)

  (point.x - mailbox.x).abs() <= box_half_width and 0 <= mailbox.y - point.y <= box_height
}

pub fn Sketch.walk_end(self) -> Point {
  claim result == ([gate] + @stops)[@stops.size]

  @stops.last() else gate
}

// The part of the walk that ends at this stop.
pub fn Sketch.leg(self, stop: Size) -> Line {
  require stop < @stops.size
  claim result.from == ([gate] + @stops)[stop] and result.to == @stops[stop]

  Line { from: if stop == 0 { gate } else { @stops[stop - 1] }, to: @stops[stop] }
}

pub fn Sketch.legs(self) -> List<Line> { List.filled_by(@stops.size, stop => @leg(stop)) }

// Each leg is rounded to the inch before they're added up.
pub fn Sketch.length(self) -> Int {
  claim result == range_list(0, @stops.size).sum(stop => @leg(stop).length())

  @legs().sum(leg => leg.length())
}

pub fn Sketch.crosses_a_ring(self, leg: Line) -> Bool { @rings.any(ring => ring.reaches(leg)) }

// Takes the walk on to `target`, by way of any mailboxes that it passes and hasn't yet stopped at.
// It steps aside to each and back, since a long leg to a mailbox could meet a dog that the line
// itself misses.
pub fn Sketch.walk_to(edit self, target: Point, mailboxes: [Point]) {
  spec aimed = Line { from: old @walk_end(), to: target }

  // What's drawn stays as it is. Each new stop is the target, a waiting mailbox on the way, or the
  // place where the walk turns aside for one.
  claim @rings == old @rings and (old @stops).is_prefix_of(@stops)
  claim every i in old @stops.size..@stops.size {
    @stops[i] == target or any mailbox in mailboxes {
      not (old @stops).has(mailbox)
        and is_near(mailbox, aimed, 24)
        and (@stops[i] == mailbox or @stops[i] == turning_for(mailbox, aimed))
    }
  }

  // No mailbox on the way is missed, and nor is one that's the target.
  claim every mailbox in mailboxes {
    if is_near(mailbox, aimed, 24) { @stops.has(mailbox) }
  }

  claim if mailboxes.has(target) { @stops.has(target) }

  // The target is dropped only if the walk ends within a foot of it, or two feet at a mailbox.
  claim target.is_within(if mailboxes.has(@walk_end()) { 24 } else { 12 }, @walk_end())

  // A line that's safe stays safe, apart from the rounding of stops to whole inches. No yard has a
  // dog that crowds a mailbox.
  claim every dog: Dog {
    every i in old @stops.size..@stops.size {
      not dog.reaches(@leg(i))
        or (Circle { center: dog.stake, radius: dog.rope + 2 }).touches(aimed)
        or any mailbox in mailboxes { dog.crowds_point(mailbox) }
    }
  } by {
    a_leg_stays_safe(dog, @leg(i), aimed, mailboxes)
  }

  line = Line { from: @walk_end(), to: target }
  passed = mailboxes
    .filter(mailbox => not @stops.has(mailbox))
    .filter(mailbox => Circle { center: mailbox, radius: mailbox_pull }.touches(line))
    .sorted_by(mailbox => mailbox.squared_distance(line.from))

  for done, mailbox in passed {
    invariant is_near(@walk_end(), aimed, 2)
    invariant every earlier in passed[..done] { @stops.has(earlier) }
    invariant every i in old @stops.size..@stops.size { keeps_to(@leg(i), aimed, mailboxes) }

    turning = turning_for(mailbox, line)
    if turning == mailbox {
      @stops.push(mailbox)
    } else {
      @stops.extend([turning, mailbox, turning])
    }
  }

  is_at_mailbox = mailboxes.has(@walk_end())
  if not target.is_within(if is_at_mailbox { mailbox_pull } else { foot }, @walk_end()) {
    @stops.push(target)
  }
}
