// Looks for a comfortable route from the gate to every mailbox. This only proposes a route, and
// `Yard.keep` decides whether it's good.
import ./geometry { Line, Point, foot }
import ./yard { Dog, gate, is_clear_of_fence, is_comfortable }

// The search moves on a grid of this size, so it only finds mailboxes that are on the grid.
pub const stride = 2 * foot

pub fn find(dogs: [Dog], mailboxes: [Point]) -> List<Point>? {
  var route: List<Point> = [gate]
  loop {
    waiting = mailboxes.filter(mailbox => not route.has(mailbox))
    if waiting.is_empty() { return route }

    path = try path_to_nearest(route[route.size - 1], waiting, dogs)
    route.extend(pull_tight(path, dogs))
  }
}

// This is a breadth-first search. The path includes both of its ends.
fn path_to_nearest(start: Point, goals: [Point], dogs: [Dog]) -> List<Point>? {
  var came_from = Map<Point, Point>(), frontier = Deque<Point>()
  frontier.push_back(start)
  loop {
    here = try frontier.pop_front()
    if goals.has(here) { return trace_back(here, came_from) }

    for next in neighbors(here) {
      if next == start or came_from.has(next) { continue }
      if is_comfortable(Line { from: here, to: next }, dogs) {
        came_from[next] = here
        frontier.push_back(next)
      }
    }
  }
}

fn neighbors(point: Point) -> List<Point> {
  [(0, -stride), (-stride, 0), (stride, 0), (0, stride)]
    .map(((x, y)) => Point { x: point.x + x, y: point.y + y })
    .filter(is_clear_of_fence)
}

fn trace_back(end: Point, came_from: Map<Point, Point>) -> List<Point> {
  var path: List<Point> = [end]
  while came_from.get(path[path.size - 1]) is some(earlier) { path.push(earlier) }
  path.reversed()
}

// Cuts every corner that can be cut in comfort, and returns the corners after the path's start.
fn pull_tight(path: [Point], dogs: [Dog]) -> List<Point> {
  var corners = List<Point>(), at = 0
  while at < path.size - 1 {
    from = path[at]
    at = path.find_last_where(to => is_comfortable(Line { from, to }, dogs))
      else panic("the path's own next step is comfortable")
    corners.push(path[at])
  }

  corners
}
