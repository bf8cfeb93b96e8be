// What has been built in the boot. Unlike a Plan, a Layout is always legal.
import ./boot { Square }
import ./plan { Plan, Room, Route }

pub const stair_supply = 6

pub type Layout { pub readonly plan: Plan, pub readonly ways_out: List<Route> }
  claim fits(@plan)
  claim @plan.stairs.size <= stair_supply
  claim @plan.stairs.all_distinct(square => square)
  claim @ways_out.size == @plan.rooms.size
  claim every i, room in @plan.rooms { @plan.is_shortest_way_out(room, @ways_out[i]) }

// Every room is inside the boot, and shares no square with a stair or another room.
spec fn fits(plan: Plan) -> Bool {
  every i, room in plan.rooms {
    every square in room {
      boot.feature(square).is_inside
        and not plan.stairs.has(square)
        and every j in 0..i { not plan.rooms[j].has(square) }
    }
  }
}

pub spec fn lets_everyone_out(plan: Plan) -> Bool {
  every room in plan.rooms { not plan.is_shut_in(room) }
}

pub spec fn is_legal(plan: Plan) -> Bool { fits(plan) and lets_everyone_out(plan) }

// The six is spelled out, so that this doesn't follow a slip in the supply.
pub spec fn has_place_for_stair(plan: Plan, square: Square) -> Bool {
  plan.stairs.size < 6 and plan.is_open(square) and not plan.is_ladder(square)
}

pub type Refusal =
  | outside_boot
  | on_room(room_index: Size)
  | on_stair
  | no_doorstep
  | doorstep_on_old_roof
  | dead_end
  | shuts_in(room_index: Size)
  | on_lace
  | no_stairs_left

// Whether this is a true reason to refuse the room at `own_index` in the wanted plan, and names
// another home of which it's true.
pub spec fn blames_rightly(wanted: Plan, own_index: Int, reason: Refusal) -> Bool {
  room = wanted.rooms.get(own_index) else return false
  match reason {
    :outside_boot => any square in room { not boot.feature(square).is_inside }
    :on_room(room_index) => room_index < wanted.rooms.size
      and room_index != own_index
      and any square in room { wanted.rooms[room_index].has(square) }
    :on_stair => any square in room { wanted.stairs.has(square) }
    :no_doorstep | :doorstep_on_old_roof | :dead_end => wanted.is_shut_in(room)
    :shuts_in(room_index) => room_index < wanted.rooms.size
      and room_index != own_index
      and wanted.is_shut_in(wanted.rooms[room_index])
    :on_lace | :no_stairs_left => false
  }
}

// Whether this reason names the first of the rooms that have no way out.
pub spec fn blames_first_shut_in(wanted: Plan, reason: Refusal) -> Bool {
  :shuts_in(room_index) = reason else return false
  room_index < wanted.rooms.size
    and wanted.is_shut_in(wanted.rooms[room_index])
    and every i in 0..room_index { not wanted.is_shut_in(wanted.rooms[i]) }
}

pub fn Layout.new() -> Layout {
  claim result.plan == Plan {}

  Layout { plan: Plan {}, ways_out: [] }
}

pub fn Layout.stairs_left(self) -> Size {
  claim result + @plan.stairs.size == 6

  stair_supply - @plan.stairs.size
}

// Why nothing can be built on a square, or none if something can.
fn obstacle(plan: Plan, square: Square) -> Refusal? {
  claim (result is none) == (plan.is_open(square) and not plan.stairs.has(square))

  if not boot.feature(square).is_inside { return :outside_boot }
  if plan.rooms.find_where(room => room.has(square)) is some(room_index) {
    return :on_room(room_index)
  }

  if plan.stairs.has(square) { :on_stair } else { none }
}

pub fn Layout.with_room(self, room: Room) -> Layout {
  spec wanted = @plan.with_room(room)
  claim succeeds == is_legal(wanted)
  claim if succeeds { result.plan == wanted }
  claim if fails Refusal(reason) { blames_rightly(wanted, @plan.rooms.size, reason) }

  plan = @plan.with_room(room)
  for square in room {
    if obstacle(@plan, square) is some(refusal) { fail refusal }
  }

  with_ways_out(plan, @plan.rooms.size)
}

pub fn Layout.with_room_moved(self, room_index: Size, room: Room) -> Layout {
  require room_index < @plan.rooms.size

  spec wanted = @plan.with_room_moved(room_index, room)
  claim succeeds == is_legal(wanted)
  claim if succeeds { result.plan == wanted }
  claim if fails Refusal(reason) { blames_rightly(wanted, room_index, reason) }

  vacated = @plan.with_room_moved(room_index, [])
  for square in room {
    if obstacle(vacated, square) is some(refusal) { fail refusal }
  }

  with_ways_out(@plan.with_room_moved(room_index, room), room_index)
}

// Refuses the new room at `own_index` if it leaves a neighbor with no way out, or else its own
// family.
fn with_ways_out(take plan: Plan, own_index: Size) -> Layout {
  proved require own_index < plan.rooms.size and fits(plan)
  proved require plan.stairs.size <= stair_supply and plan.stairs.all_distinct(square => square)
  claim succeeds == lets_everyone_out(plan)
  claim if succeeds { result.plan == plan }
  claim if fails Refusal(reason) { blames_rightly(plan, own_index, reason) }

  ways_out = plan.ways_out()
  for room_index, route in ways_out {
    if room_index != own_index and route.is_empty() { fail Refusal.shuts_in(room_index) }
  }

  if ways_out[own_index].is_empty() {
    fail if plan.has_doorstep(plan.rooms[own_index]) {
      Refusal.dead_end
    } else {
      Refusal.no_doorstep
    }
  }

  Layout { plan, ways_out }
}

pub fn Layout.with_stair(self, square: Square) -> Layout {
  claim succeeds == (@stairs_left() > 0 and @plan.is_open(square) and not @plan.is_ladder(square))
  claim if succeeds {
    result.plan.rooms == @plan.rooms and result.plan.stairs == @plan.stairs + [square]
  }

  if @stairs_left() == 0 { fail Refusal.no_stairs_left }
  if obstacle(@plan, square) is some(refusal) { fail refusal }
  if boot.feature(square).is_ladder { fail Refusal.on_lace }

  plan = @plan.with_stair(square)

  // A stair takes no step away, so there's no need to ask whether it shuts anyone in.
  prove every from: Square {
    every to: Square {
      if @plan.can_step(from, to) { plan.can_step(from, to) }
    }
  }

  prove every i, room in plan.rooms { plan.is_way_out(room, @ways_out[i]) }
  Layout { plan, ways_out: plan.ways_out() }
}

pub fn Layout.without_stair(self, square: Square) -> Layout {
  spec wanted = @plan.without_stair(square)
  claim succeeds == lets_everyone_out(wanted)
  claim if succeeds { result.plan == wanted }
  claim if fails Refusal(reason) { blames_first_shut_in(wanted, reason) }

  plan = @plan.without_stair(square)
  ways_out = plan.ways_out()
  if ways_out.find_where(route => route.is_empty()) is some(room_index) {
    fail Refusal.shuts_in(room_index)
  }

  Layout { plan, ways_out }
}

// This can't be refused, since the caller has to prove that nobody needs these stairs.
pub fn Layout.without_stairs(self, squares: [Square]) -> Layout {
  proved require lets_everyone_out(@plan.without_stairs(squares))
  claim result.plan == @plan.without_stairs(squares)

  plan = @plan.without_stairs(squares)
  Layout { plan, ways_out: plan.ways_out() }
}

// The harm that the rules are there to prevent, stated without them: a family's way out is an
// unbroken line of squares in the boot, and none of them belongs to any home.
pub proof fn nobody_walks_through_a_home(layout: Layout, room_index: Size, at: Size) {
  require room_index < layout.ways_out.size, at < layout.ways_out[room_index].size

  spec route = layout.ways_out[room_index]
  claim every room in layout.plan.rooms { not room.has(route[at]) }
  claim boot.feature(route[at]).is_inside
  claim at == 0 or boot.touches(route[at - 1], route[at])

  prove layout.plan.is_way_out(layout.plan.rooms[room_index], route)
  prove at + 1 == route.size or layout.plan.can_step(route[at], route[at + 1])
}
