fn routes_in(goals: [Square], links: [(Square, Square)]) -> List<List<Square>> {
  var steps = List.filled(square_count, List<Square>())
  for (from, to) in links { steps[from].push(to) }
  Maze {
    is_goal: List.filled_by(square_count, square => goals.has(square)),
    steps,
  }.shortest_routes()
}

test "a short route replaces a long one that was found first" {
  routes = routes_in([0, 9], [(1, 0), (2, 1), (3, 2), (3, 8), (8, 9), (4, 3)])
  expect routes[4] == [4, 3, 8, 9] and routes[2] == [2, 1, 0] and routes[9] == [9]
}

test "a loop that never reaches a goal is no route" {
  routes = routes_in([0], [(1, 2), (2, 1), (0, 1)])
  expect routes[1].is_empty() and routes[2].is_empty()
}
