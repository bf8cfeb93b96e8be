// Tidying, which is what t does: it takes down the stairs that nobody's shortest way out uses.
import ./boot { Square, square_count }
import ./layout { Layout }
import ./lost_stairs { has_only_lost_stairs }
import ./plan { Plan, Room }

pub spec fn is_trodden(plan: Plan, square: Square) -> Bool {
  any room in plan.rooms { plan.is_on_way_out(room, square) }
}

// For each square, whether any family's way out passes through it. A layout keeps only one way for
// each family, but this counts all that are equally short.
fn trodden_squares(layout: Layout) -> List<Bool> {
  claim result.size == square_count
  claim every square: Square { result[square] == is_trodden(layout.plan, square) }

  by_room = List.filled_by(layout.ways_out.size, room_index => trodden_by(layout, room_index))
  List.filled_by(square_count, square => by_room.any(trodden => trodden[square]))
}

fn trodden_by(layout: Layout, room_index: Size) -> List<Bool> {
  require room_index < layout.ways_out.size

  spec plan = layout.plan
  claim result.size == square_count
  claim every square: Square {
    result[square] == plan.is_on_way_out(plan.rooms[room_index], square)
  }

  room = layout.plan.rooms[room_index]
  homeward = layout.plan.shortest_walks_to(room)
  outward = layout.plan.shortest_walks()
  climb = layout.ways_out[room_index].size
  prove every square: Square {
    if join_within_climb(homeward[square], outward[square], climb) {
      plan.is_on_way_out(room, square)
    }
  } by {
    if join_within_climb(homeward[square], outward[square], climb) {
      two_walks_make_a_way(
        plan,
        room,
        layout.ways_out[room_index],
        homeward[square],
        outward[square],
      )
    }
  }

  // A way that passes through a square is two walks from there, one to the door and one outside.
  prove every way: [Square] {
    every at, square in way {
      if plan.is_shortest_way_out(room, way) {
        join_within_climb(homeward[square], outward[square], climb)
      }
    }
  } by {
    if plan.is_shortest_way_out(room, way) {
      spec back = way[..at + 1].reversed()
      prove plan.leads_to(room, back) and back[0] == square
      prove plan.leads_outside(way[at..])
    }
  }

  List.filled_by(
    square_count,
    square => join_within_climb(homeward[square], outward[square], climb),
  )
}

// Whether two walks from the same square, which both count it, are together as short as the climb.
fn join_within_climb(back: [Square], on: [Square], climb: Size) -> Bool {
  back.size > 0 and on.size > 0 and back.size + on.size - 1 <= climb
}

proof fn two_walks_make_a_way(
  plan: Plan,
  room: [Square],
  best: [Square],
  back: [Square],
  on: [Square],
) {
  require plan.is_shortest_way_out(room, best), plan.leads_to(room, back), plan.leads_outside(on)
  require back[0] == on[0], back.size + on.size - 1 <= best.size
  claim plan.is_on_way_out(room, on[0])

  spec way = back[1..].reversed() + on
  prove plan.is_way_out(room, way)

  // It passes through the square where the two walks meet.
  prove way[back.size - 1] == on[0]

  // And it's no longer than the best, so it's a shortest way too.
  prove plan.is_shortest_way_out(room, way) and way.has(on[0])
}

// Whether a shortest way out passes through this stair's square, or stands on its top. A way that
// has a lace or a stair of its own in the square above holds on to that instead.
pub spec fn is_in_use(plan: Plan, stair: Square) -> Bool {
  is_trodden(plan, stair) or any above: Square {
    boot.is_just_above(above, stair) and is_trodden(plan, above) and not plan.is_ladder(above)
  }
}

fn spare_stairs(layout: Layout) -> List<Square> {
  claim every stair: Square {
    result.has(stair) == (layout.plan.stairs.has(stair) and not is_in_use(layout.plan, stair))
  }

  trodden = trodden_squares(layout)
  layout.plan.stairs.filter(stair => {
    is_stood_on = Square.of(stair - boot.columns) is some(above)
      and trodden[above]
      and not layout.plan.is_ladder(above)
    not trodden[stair] and not is_stood_on
  })
}

// Whether this is `before` with just the stairs that were in use.
pub spec fn is_tidied(after: Plan, before: Plan) -> Bool {
  after.rooms == before.rooms and every stair: Square {
    after.stairs.has(stair) == (before.stairs.has(stair) and is_in_use(before, stair))
  }
}

spec fn has_same_ways_out(after: Plan, before: Plan) -> Bool {
  every room in before.rooms {
    every way: [Square] {
      after.is_shortest_way_out(room, way) == before.is_shortest_way_out(room, way)
    }
  }
}

// Every shortest way out survives, which is where the argument in lost_stairs.stet begins.
pub fn tidied(layout: Layout) -> Layout {
  claim is_tidied(result.plan, layout.plan) and has_same_ways_out(result.plan, layout.plan)
  claim has_only_lost_stairs(result, layout)
  claim result.plan == layout.plan or result.plan.stairs.size < layout.plan.stairs.size
  claim if every stair in layout.plan.stairs { is_in_use(layout.plan, stair) } {
    result.plan == layout.plan
  }

  spare = spare_stairs(layout)
  proof ways_out_stay_the_same(layout.plan.without_stairs(spare), layout)
  layout.without_stairs(spare)
}

proof fn ways_out_stay_the_same(after: Plan, layout: Layout) {
  require is_tidied(after, layout.plan)
  claim has_same_ways_out(after, layout.plan)
  claim every room_index, room in after.rooms {
    after.is_shortest_way_out(room, layout.ways_out[room_index])
  }

  spec before = layout.plan
  prove every room in before.rooms {
    every way: [Square] {
      if before.is_shortest_way_out(room, way) { after.is_way_out(room, way) }
    }
  } by {
    if before.is_shortest_way_out(room, way) { no_shortest_way_is_lost(after, before, room, way) }
  }

  no_way_is_gained(after, before)
}

proof fn no_shortest_way_is_lost(after: Plan, before: Plan, room: Room, way: [Square]) {
  require is_tidied(after, before), before.rooms.has(room), before.is_shortest_way_out(room, way)
  claim after.is_way_out(room, way)

  prove every square in way { is_trodden(before, square) }

  // So every stair that it holds on to is in use, and so is every stair that it stands on.
  prove every square in way { after.is_ladder(square) == before.is_ladder(square) }
  prove every square in way { after.has_footing(square) == before.has_footing(square) }
}

proof fn no_way_is_gained(fewer: Plan, more: Plan) {
  require fewer.rooms == more.rooms, every stair in fewer.stairs { more.stairs.has(stair) }
  claim every room in fewer.rooms {
    every route: [Square] {
      if fewer.is_way_out(room, route) { more.is_way_out(room, route) }
    }
  }

  prove every from: Square {
    every to: Square {
      if fewer.can_step(from, to) { more.can_step(from, to) }
    }
  }
}

// The first time leaves every shortest way out as it was, and so every stair that's left in use.
pub proof fn tidying_twice_takes_nothing_more(layout: Layout) {
  claim tidied(tidied(layout)).plan == tidied(layout).plan

  spec once = tidied(layout).plan
  prove every square: Square { is_trodden(once, square) == is_trodden(layout.plan, square) }
  prove every stair in once.stairs { is_in_use(once, stair) }
}
