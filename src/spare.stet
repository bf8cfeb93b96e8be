// The stairs that are on nobody's shortest way out.
import ./boot { Square, square_count }
import ./layout { Layout, lets_everyone_out }
import ./plan { Plan }

pub spec fn is_trodden(plan: Plan, square: Square) -> Bool {
  any room in plan.rooms { plan.is_on_way_out(room, square) }
}

// For each square, whether any family's way out passes through it. A layout keeps only one way for
// each family, but this counts all that are equally short.
fn trodden_squares(layout: Layout) -> List<Bool> {
  claim result.size == square_count
  claim every square: Square { result[square] == is_trodden(layout.plan, square) }

  by_home = List.filled_by(layout.ways_out.size, home => trodden_by(layout, home))
  List.filled_by(square_count, square => by_home.any(trodden => trodden[square]))
}

fn trodden_by(layout: Layout, home: Size) -> List<Bool> {
  require home < layout.ways_out.size

  spec plan = layout.plan
  claim result.size == square_count
  claim every square: Square {
    result[square] == plan.is_on_way_out(plan.rooms[home], square)
  }

  room = layout.plan.rooms[home]
  homeward = layout.plan.shortest_walks_to(room)
  outward = layout.plan.shortest_walks()
  climb = layout.ways_out[home].size
  prove every square: Square {
    if make_up(homeward[square], outward[square], climb) { plan.is_on_way_out(room, square) }
  } by {
    if make_up(homeward[square], outward[square], climb) {
      two_walks_make_a_way(plan, room, layout.ways_out[home], homeward[square], outward[square])
    }
  }

  // A way that passes through a square is two walks from there, one to the door and one outside.
  prove every way: [Square] {
    every at, square in way {
      if plan.is_shortest_way_out(room, way) { make_up(homeward[square], outward[square], climb) }
    }
  } by {
    if plan.is_shortest_way_out(room, way) {
      spec back = way[..at + 1].reversed()
      prove plan.leads_to(room, back) and back[0] == square
      prove plan.leads_outside(way[at..])
    }
  }

  List.filled_by(square_count, square => make_up(homeward[square], outward[square], climb))
}

// Whether two walks from the same square, which both count it, are together as short as the climb.
fn make_up(back: [Square], on: [Square], climb: Size) -> Bool {
  back.size > 0 and on.size > 0 and back.size + on.size - 1 <= climb
}

proof fn two_walks_make_a_way(
  plan: Plan,
  room: [Square],
  best: [Square],
  back: [Square],
  on: [Square],
) {
  require plan.is_shortest_way_out(room, best), plan.leads_to(room, back), plan.leads_outside(on)
  require back[0] == on[0], back.size + on.size - 1 <= best.size
  claim plan.is_on_way_out(room, on[0])

  spec way = back[1..].reversed() + on
  prove plan.is_way_out(room, way)

  // It passes through the square where the two walks meet, and it's no longer than the best.
  prove way[back.size - 1] == on[0]
  prove plan.is_shortest_way_out(room, way) and way.has(on[0])
}

// Lists the spare stairs from the top left. Those that a way out crosses the top of come last, so
// that if some have to stay, it's the ones in use and not those of a longer way round.
fn stairs_in(layout: Layout) -> List<Square> {
  claim every stair: Square {
    result.has(stair) == (layout.plan.stairs.has(stair) and not is_trodden(layout.plan, stair))
  }

  trodden = trodden_squares(layout)
  layout.plan.stairs.filter(stair => not trodden[stair]).sorted_by(stair => {
    above = Square.of(stair - boot.columns)
    (above is some(square) and trodden[square], stair)
  })
}

// Whether this is `before` with no stair added, and no stair gone that's on a shortest way out.
// Any other stair is only left if someone would be shut in without it.
pub spec fn is_tidied(after: Plan, before: Plan) -> Bool {
  after.rooms == before.rooms and every stair: Square {
    if not before.stairs.has(stair) {
      not after.stairs.has(stair)
    } else if is_trodden(before, stair) {
      after.stairs.has(stair)
    } else {
      not after.stairs.has(stair) or not lets_everyone_out(after.without_stair(stair))
    }
  }
}

// Takes down every spare stair, unless someone would be shut in. That can happen because a way
// out may cross the top of a stair without passing through its square.
pub fn taken_down(layout: Layout) -> Layout {
  claim is_tidied(result.plan, layout.plan)
  claim result.plan == layout.plan or result.plan.stairs.size < layout.plan.stairs.size

  spare = stairs_in(layout)
  var cleared = copy layout
  for at, stair in spare {
    invariant every other: Square {
      if cleared.plan.stairs.has(other) {
        layout.plan.stairs.has(other)
      } else {
        spare.has(other) or not layout.plan.stairs.has(other)
      }
    }

    invariant every tried in spare[..at] {
      not cleared.plan.stairs.has(tried) or not lets_everyone_out(cleared.plan.without_stair(tried))
    }

    spec before = cleared.plan
    cleared = cleared.without_stair(stair) catch _ { continue }
    prove every other: Square {
      if lets_everyone_out(cleared.plan.without_stair(other)) {
        lets_everyone_out(before.without_stair(other))
      }
    } by {
      more_stairs_shut_nobody_in(cleared.plan.without_stair(other), before.without_stair(other))
    }
  }

  cleared
}

proof fn more_stairs_shut_nobody_in(fewer: Plan, more: Plan) {
  require fewer.rooms == more.rooms, every stair in fewer.stairs { more.stairs.has(stair) }
  claim if lets_everyone_out(fewer) { lets_everyone_out(more) }

  prove every from: Square {
    every to: Square {
      if fewer.can_step(from, to) { more.can_step(from, to) }
    }
  }

  prove every room in fewer.rooms {
    every route: [Square] {
      if fewer.is_way_out(room, route) { more.is_way_out(room, route) }
    }
  }
}

pub proof fn a_second_time_takes_nothing(layout: Layout) {
  claim taken_down(taken_down(layout)).plan == taken_down(layout).plan
}
