// An arrangement of rooms and stairs, which may not be a legal one, and how to get out of it.
import ./boot { Square, square_count }
import ./maze { Maze }

// A room is always its squares. A `room_index` is its position in a plan's list of rooms.
pub type Room = List<Square>
pub type Route = List<Square>

pub data Plan { rooms: List<Room> = [], stairs: List<Square> = [] }

pub fn Plan.with_room(self, room: Room) -> Plan {
  claim result.rooms == @rooms + [room] and result.stairs == @stairs

  var next = copy self
  next.rooms.push(room)
  next
}

pub fn Plan.with_room_moved(self, room_index: Size, room: Room) -> Plan {
  require room_index < @rooms.size

  var next = copy self
  next.rooms[room_index] = room
  next
}

pub fn Plan.with_stair(self, square: Square) -> Plan {
  var next = copy self
  next.stairs.push(square)
  next
}

pub fn Plan.without_stair(self, square: Square) -> Plan {
  var next = copy self
  next.stairs.retain(stair => stair != square)
  next
}

pub fn Plan.without_stairs(self, squares: [Square]) -> Plan {
  var next = copy self
  next.stairs.retain(stair => not squares.has(stair))
  next
}

// Whether a square is inside the boot, and isn't part of anyone's home.
pub fn Plan.is_open(self, square: Square) -> Bool {
  boot.feature(square).is_inside and not @rooms.any(room => room.has(square))
}

// A lace is no use where a room has been built over it.
pub fn Plan.is_ladder(self, square: Square) -> Bool {
  (boot.feature(square).is_ladder or @stairs.has(square)) and @is_open(square)
}

// People can hold on to a ladder, or stand on the sole, a roof or the top of a ladder.
pub fn Plan.has_footing(self, square: Square) -> Bool {
  if not @is_open(square) { return false }
  below = Square.of(square + boot.columns) else return true
  @is_ladder(square) or @is_ladder(below) or not @is_open(below)
}

// Whether there's anywhere to stand beside a room, even if it leads nowhere.
pub fn Plan.has_doorstep(self, room: [Square]) -> Bool {
  room.any(
    square => boot.around(square).any(near => boot.is_beside(square, near) and @has_footing(near))
  )
}

pub fn Plan.can_step(self, from: Square, to: Square) -> Bool {
  is_joined = boot.is_beside(from, to)
    or (boot.is_just_above(from, to) and @is_ladder(to))
    or (boot.is_just_above(to, from) and @is_ladder(from))
  is_joined and @has_footing(from) and @has_footing(to)
}

// A walk that ends at the cuff or the hole in the toe.
pub spec fn Plan.leads_outside(self, route: [Square]) -> Bool {
  route.size > 0
    and boot.feature(route[route.size - 1]).is_exit
    and @has_footing(route[route.size - 1])
    and every i in 1..route.size { @can_step(route[i - 1], route[i]) }
}

// A way out begins at a door, which can be in any of the room's side walls.
pub spec fn Plan.is_way_out(self, room: [Square], route: [Square]) -> Bool {
  @leads_outside(route) and any square in room { boot.is_beside(square, route[0]) }
}

pub spec fn Plan.is_shut_in(self, room: [Square]) -> Bool {
  every route: [Square] { not @is_way_out(room, route) }
}

pub spec fn Plan.is_shortest_way_out(self, room: [Square], route: [Square]) -> Bool {
  @is_way_out(room, route) and every other: [Square] {
    if @is_way_out(room, other) { route.size <= other.size }
  }
}

// Whether any of the room's shortest ways out passes through this square.
pub spec fn Plan.is_on_way_out(self, room: [Square], square: Square) -> Bool {
  any route: [Square] { @is_shortest_way_out(room, route) and route.has(square) }
}

// A walk that ends beside the room.
pub spec fn Plan.leads_to(self, room: [Square], route: [Square]) -> Bool {
  route.size > 0
    and (any square in room { boot.is_beside(square, route[route.size - 1]) })
    and every i in 1..route.size { @can_step(route[i - 1], route[i]) }
}

// Returns each room's shortest way out, which is empty if the room is shut in.
pub fn Plan.ways_out(self) -> List<Route> {
  claim result.size == @rooms.size
  claim every i, route in result {
    if route.is_empty() { @is_shut_in(@rooms[i]) } else { @is_shortest_way_out(@rooms[i], route) }
  }

  walks = @shortest_walks()
  var found = List<Route>()
  for at, room in @rooms {
    invariant found.size == at

    found.push(shortest_from_door(walks, room))
  }

  found
}

fn shortest_from_door(walks: [Route], room: [Square]) -> Route {
  claim result.is_empty() or (walks.has(result) and starts_at_door(result, room))
  claim every walk in walks {
    if starts_at_door(walk, room) { 0 < result.size <= walk.size }
  }

  walks.filter(walk => starts_at_door(walk, room)).min_by(walk => walk.size) else []
}

fn starts_at_door(walk: [Square], room: [Square]) -> Bool {
  not walk.is_empty() and room.any(square => boot.is_beside(square, walk[0]))
}

// Returns the shortest walk to the outside from each square, which is empty if there isn't one.
pub fn Plan.shortest_walks(self) -> List<Route> {
  claim result.size == square_count
  claim every start, walk in result {
    walk.is_empty() or (walk[0] == start and @leads_outside(walk))
  }

  claim every other: [Square] {
    if @leads_outside(other) { 0 < result[other[0]].size <= other.size }
  }

  @walkways().shortest_routes()
}

// Returns the shortest walk from each square to one that's beside the room, which is empty if there
// isn't one.
pub fn Plan.shortest_walks_to(self, room: [Square]) -> List<Route> {
  claim result.size == square_count
  claim every start, walk in result {
    walk.is_empty() or (walk[0] == start and @leads_to(room, walk))
  }

  claim every other: [Square] {
    if @leads_to(room, other) { 0 < result[other[0]].size <= other.size }
  }

  is_goal = List.filled_by(square_count, near => room.any(square => boot.is_beside(square, near)))
  Maze { ..@walkways(), is_goal }.shortest_routes()
}

fn Plan.walkways(self) -> Maze {
  claim every route: [Square] { result.leads_to_goal(route) == @leads_outside(route) }
  claim every from: Square {
    every to: Square { result.steps[from].has(to) == @can_step(from, to) }
  }

  Maze {
    is_goal: List.filled_by(
      square_count,
      square => boot.feature(square).is_exit and @has_footing(square),
    ),
    steps: List.filled_by(square_count, from => @steps_from(from)),
  }
}

fn Plan.steps_from(self, from: Square) -> List<Square> {
  claim every to: Square { result.has(to) == @can_step(from, to) }

  boot.around(from).filter(to => @can_step(from, to))
}

// The bare squares that lead outside, which the picture marks as a path.
pub fn Plan.paths(self) -> List<Square> {
  @shortest_walks()
    .filter_map(walk => walk.first())
    .filter(square => boot.feature(square) is :lining and not @stairs.has(square))
}

// Whether a side wall of `moved` is beside a path on the roof of the room that it would replace.
pub fn Plan.is_beside_path_on_old_roof(self, room_index: Size, moved: [Square]) -> Bool {
  require room_index < @rooms.size

  @paths().any(
    path => not moved.has(path)
      and moved.any(square => boot.is_beside(square, path))
      and @rooms[room_index].any(square => boot.is_just_above(path, square))
  )
}
