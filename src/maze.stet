// Shortest routes, which both the families and the daylight follow.
import ./boot { Square, square_count }

// For each square, whether a route may end there, and the squares that are one step on from it.
pub data Maze { is_goal: List<Bool>, steps: List<List<Square>> }
  where is_goal.size == square_count, steps.size == square_count

pub spec fn Maze.leads_to_goal(self, route: [Square]) -> Bool {
  route.size > 0
    and @is_goal[route[route.size - 1]]
    and every i in 1..route.size { @steps[route[i - 1]].has(route[i]) }
}

// Returns a shortest route from each square to a goal, including both ends. It's empty if there's
// no route.
pub fn Maze.shortest_routes(self) -> List<List<Square>> {
  claim result.size == square_count
  claim every start, route in result {
    route.is_empty() or (route[0] == start and @leads_to_goal(route))
  }

  claim every other: [Square] {
    if @leads_to_goal(other) { 0 < result[other[0]].size <= other.size }
  }

  var routes = List<List<Square>>()
  for square in 0..square_count {
    routes.push(if @is_goal[square] { [square] } else { [] })
  }

  while @find_shortcut(routes) is some((from, to)) {
    // Every route is a real one all along. They're the shortest once no shortcut is left.
    invariant every start, route in routes {
      route.is_empty() or (route[0] == start and @leads_to_goal(route))
    }

    var shorter: List<Square> = [from]
    shorter.extend(routes[to])
    routes[from] = shorter
  }

  prove every other: [Square] {
    if @leads_to_goal(other) { 0 < routes[other[0]].size <= other.size }
  } by {
    nothing_is_shorter(self, routes, other)
  }

  routes
}

// Finds a step that would give a square its first route, or a shorter one.
fn Maze.find_shortcut(self, routes: [List<Square>]) -> (Square, Square)? {
  require routes.size == square_count
  claim if result is some((from, to)) {
    @steps[from].has(to) and is_shortcut(routes[from], routes[to])
  }

  claim if result is none { @has_no_shortcut(routes) }

  for from in 0..square_count {
    if @steps[from].first_where(next => is_shortcut(routes[from], routes[next])) is some(to) {
      return (from, to)
    }
  }

  none
}

fn is_shortcut(current: [Square], onward: [Square]) -> Bool {
  not onward.is_empty() and (current.is_empty() or onward.size + 1 < current.size)
}

spec fn Maze.has_no_shortcut(self, routes: [List<Square>]) -> Bool {
  routes.size == square_count and every from in 0..square_count {
    every to in @steps[from] {
      if routes[to].size > 0 { 0 < routes[from].size <= routes[to].size + 1 }
    }
  }
}

proof fn nothing_is_shorter(maze: Maze, routes: [List<Square>], other: [Square]) {
  require maze.has_no_shortcut(routes), maze.leads_to_goal(other)
  require every start, route in routes {
    if maze.is_goal[start] { route.size == 1 }
  }

  claim 0 < routes[other[0]].size <= other.size

  if other.size > 1 { nothing_is_shorter(maze, routes, other[1..]) }
}
