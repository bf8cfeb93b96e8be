// One game: who arrives when, and where they end up.
import random
import ./boot { Square }
import ./comfort { Household }
import ./family { Family }
import ./layout {
  Layout, Refusal, blames_first_shut_in, blames_rightly, has_place_for_stair, is_legal,
  lets_everyone_out,
}
import ./lost_stairs
import ./plan { Plan, Room }
import ./shape { Shape }
import ./spare

pub const removal_supply = 3

pub data Arrival { family: Family, shapes: [Shape; 3] }

pub type Game {
  pub readonly seed: u32,
  pub readonly arrivals: List<Arrival>,
  // How many families have been housed or sent away.
  pub readonly turn: Size,
  pub readonly layout: Layout,
  // Who lives in each of the layout's rooms.
  pub readonly residents: List<Family>,
  // How many times a home has been moved.
  pub readonly removals: Size = 0,
}
  claim @turn <= @arrivals.size
  claim @residents.size == @layout.plan.rooms.size

  // The three is spelled out, so that this doesn't follow a slip in the supply.
  claim @removals <= 3

  // Each of the eleven families arrives exactly once.
  claim @arrivals.size == 11 and @arrivals.all_distinct(arrival => arrival.family)
  claim every family: Family {
    any arrival in @arrivals { arrival.family == family }
  }

  // A family lives in one room at most, and only once it has had its turn.
  claim @residents.all_distinct(family => family)
  claim every family in @residents {
    any i in 0..@turn { @arrivals[i].family == family }
  }

  // Homes stay in their families' order of arrival.
  claim every room_index, family in @residents {
    every earlier in 0..room_index { arrives_before(@arrivals, @residents[earlier], family) }
  }

spec fn arrives_before(arrivals: [Arrival], first: Family, second: Family) -> Bool {
  every i, one in arrivals {
    every j, other in arrivals {
      if one.family == first and other.family == second { i < j }
    }
  }
}

pub fn Game.new(seed: u32) -> Game {
  claim result.seed == seed
    and result.turn == 0
    and result.removals == 0
    and result.layout.plan == Plan {}

  var rng = random.new(seed)
  families = order_of_arrival(edit rng)
  var arrivals = List<Arrival>()
  for at, family in families {
    invariant arrivals.size == at and every i in 0..at { arrivals[i].family == families[i] }

    shapes = [
      random_shape(edit rng, shape.small),
      random_shape(edit rng, shape.medium),
      random_shape(edit rng, shape.large),
    ]
    arrivals.push(Arrival { family, shapes })
  }

  Game { seed, arrivals, turn: 0, layout: Layout.new(), residents: [] }
}

fn order_of_arrival(edit rng: random.Rng) -> List<Family> {
  claim result.size == 11 and result.all_distinct(family => family)
  claim every family: Family { result.has(family) }

  var families = Family.all.map(family => family)
  rng.shuffle(edit families)
  families
}

fn random_shape(edit rng: random.Rng, shapes: [Shape]) -> Shape { shapes[rng.below(shapes.size)] }

pub fn Game.is_over(self) -> Bool { @turn == @arrivals.size }

pub fn Game.removals_left(self) -> Size {
  // The three is spelled out, so that a slip in the supply breaks this.
  claim result + @removals == 3

  removal_supply - @removals
}

pub fn Game.newcomer(self) -> Arrival {
  require not @is_over()

  @arrivals[@turn]
}

// The turn in which the family that lives in this room arrived.
pub fn Game.turn_of(self, room_index: Size) -> Size {
  require room_index < @residents.size
  claim result < @turn and @arrivals[result].family == @residents[room_index]

  @arrivals.find_where(arrival => arrival.family == @residents[room_index])
    else panic("every resident has arrived")
}

// Whether this is `before` with the newcomers in this room, and nothing else changed.
pub spec fn Game.has_housed(self, before: Game, room: Room) -> Bool {
  not before.is_over()
    and @layout.plan == before.layout.plan.with_room(room)
    and @residents == before.residents + [before.arrivals[before.turn].family]
    and @turn == before.turn + 1
    and @seed == before.seed
    and @removals == before.removals
    and identical(@arrivals, before.arrivals)
}

// Whether this is `before` with one home moved to this room, which uses one removal.
pub spec fn Game.has_moved_home(self, before: Game, room_index: Int, room: Room) -> Bool {
  earlier = before.layout.plan
  @layout.plan.rooms.size == earlier.rooms.size
    and (every i, now in @layout.plan.rooms {
      now == if i == room_index { room } else { earlier.rooms[i] }
    })
    and @layout.plan.stairs == earlier.stairs
    and @removals == before.removals + 1
    and identical(self, Game { ..before, layout: @layout, removals: @removals })
}

// Whether this is `before` with one more stair. A stair takes nobody's turn.
pub spec fn Game.has_added_stair(self, before: Game, square: Square) -> Bool {
  @layout.plan.stairs == before.layout.plan.stairs + [square]
    and @layout.plan.rooms == before.layout.plan.rooms
    and identical(self, Game { ..before, layout: @layout })
}

// Whether this is `before` with just this one stair gone.
pub spec fn Game.has_taken_down_stair(self, before: Game, square: Square) -> Bool {
  (had, kept) = (before.layout.plan.stairs, @layout.plan.stairs)
  kept.size == had.size - 1
    and (every other: Square { kept.has(other) == (had.has(other) and other != square) })
    and @layout.plan.rooms == before.layout.plan.rooms
    and identical(self, Game { ..before, layout: @layout })
}

// Whether this is `before` with its spare stairs gone, and nothing else changed.
pub spec fn Game.has_tidied(self, before: Game) -> Bool {
  spare.is_tidied(@layout.plan, before.layout.plan)
    and identical(self, Game { ..before, layout: @layout })
}

// Whether this is `before` with the next family at the door, and nothing else changed.
pub spec fn Game.has_sent_away(self, before: Game) -> Bool {
  not before.is_over() and identical(self, Game { ..before, turn: before.turn + 1 })
}

pub fn Game.move_in(edit self, room: Room) {
  require not @is_over()

  spec wanted = (old @layout).plan.with_room(room)
  claim if fails { identical(self, old self) }
  claim succeeds == is_legal(wanted)
  claim if succeeds { @has_housed(old self, room) }
  claim if fails Refusal(reason) { blames_rightly(wanted, @residents.size, reason) }

  family = @newcomer().family
  @layout = @layout.with_room(room)
  @residents.push(family)
  @turn += 1
}

pub fn Game.move_home(edit self, room_index: Size, room: Room) {
  require room_index < @residents.size, @removals_left() > 0

  spec wanted = (old @layout).plan.with_room_moved(room_index, room)
  claim if fails { identical(self, old self) }
  claim succeeds == is_legal(wanted)
  claim if succeeds { @has_moved_home(old self, room_index, room) }
  claim if fails Refusal(reason) { blames_rightly(wanted, room_index, reason) }

  // A move is judged with the old home gone, but a player who's refused still sees the path on its
  // roof. That's looked for here and not in the layout, which f asks about every place in the boot.
  @layout = @layout.with_room_moved(room_index, room) catch :no_doorstep {
    is_by_old_roof = @layout.plan.is_beside_path_on_old_roof(room_index, room)
    fail if is_by_old_roof { Refusal.doorstep_on_old_roof } else { Refusal.no_doorstep }
  }

  @removals += 1
}

pub fn Game.build_stair(edit self, square: Square) {
  claim if fails { identical(self, old self) }
  claim succeeds == has_place_for_stair((old @layout).plan, square)
  claim if succeeds { @has_added_stair(old self, square) }

  @layout = @layout.with_stair(square)
}

pub fn Game.take_down_stair(edit self, square: Square) {
  proved require @layout.plan.stairs.has(square)

  spec wanted = (old @layout).plan.without_stair(square)
  claim if fails { identical(self, old self) }
  claim succeeds == lets_everyone_out(wanted)
  claim if succeeds { @has_taken_down_stair(old self, square) }
  claim if fails Refusal(reason) { blames_first_shut_in(wanted, reason) }

  @layout = @layout.without_stair(square)
}

pub fn Game.tidy(edit self) {
  claim @has_tidied(old self)
  claim @layout.plan == (old @layout).plan or @layout.stairs_left() > (old @layout).stairs_left()

  // Whichever stairs count as spare, nobody is the worse for losing them. lost_stairs.stet has
  // the argument.
  claim every room_index, way in @layout.ways_out {
    way.size == (old @layout).ways_out[room_index].size
  }

  claim @score() >= (old self).score()

  spec before = self
  @layout = spare.tidied(@layout)
  proof lost_stairs.score_does_not_fall(self, before)
}

pub fn Game.send_away(edit self) {
  require not @is_over()
  claim @has_sent_away(old self)
  claim not @residents.has(@arrivals[old @turn].family)

  @turn += 1
}

// Every family, in order of arrival. Nothing here is stored, so it can't be out of date.
pub fn Game.households(self) -> List<Household> {
  claim result.size == @arrivals.size
  claim every i, household in result { household.family == @arrivals[i].family }
  claim every household in result {
    if @residents.has(household.family) {
      household.home is some(home) and home.light > 0
    } else {
      household.home is none
    }
  }

  // Every room is some household's home, and is judged by the boot as it now stands.
  claim every family in @residents {
    any household in result { household.family == family }
  }

  claim every room_index, family in @residents {
    every household in result {
      if household.family == family {
        household.home is some(home)
          and comfort.is_comfort_of(@layout, @residents, room_index, home)
      }
    }
  }

  homes = comfort.measure(@layout, @residents)
  @arrivals.map(arrival => Household {
    family: arrival.family,
    home: @residents.find(arrival.family).map(room_index => homes[room_index]),
  })
}

pub fn Game.score(self) -> Int {
  claim result == @households().sum(household => household.earnings())

  @households().sum(household => household.points())
}
