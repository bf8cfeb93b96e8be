// What each home is like to live in, and what its family makes of that.
import ./boot { Square }
import ./daylight
import ./family { Family, Wish }
import ./layout { Layout }
import ./plan { Plan }

pub const least_light = 3
pub const most_noise = 1
pub const longest_climb = 4

pub const points_per_home = 5
pub const points_per_square = 2
pub const points_per_wish = 5

pub data Comfort { squares: Size, light: Int, noise: Int, climb: Size }

pub fn Comfort.grants(self, wish: Wish) -> Bool {
  match wish {
    :light => @light >= least_light
    :quiet => @noise <= most_noise
    :short_climb => @climb <= longest_climb
  }
}

// Whether this is what the boot, as it stands, makes of the room that has this index.
pub spec fn is_comfort_of(
  layout: Layout,
  residents: [Family],
  room_index: Int,
  home: Comfort,
) -> Bool {
  0 <= room_index < layout.plan.rooms.size == residents.size
    and home.squares == layout.plan.rooms[room_index].size
    and daylight.is_light_of(layout.plan, layout.plan.rooms[room_index], home.light)
    and home.noise == noise_heard(layout.plan, residents, room_index)
    and home.climb == layout.ways_out[room_index].size
}

// This and the other specs spell out the README's numbers, so that they don't follow a slip in
// the code's constants or helpers.
spec fn noise_heard(plan: Plan, residents: [Family], room_index: Int) -> Int {
  require 0 <= room_index < plan.rooms.size == residents.size

  own = plan.rooms[room_index]
  stairs = plan.stairs.count(stair => share_a_wall(own, [stair]))
  stairs + range_list(0, residents.size).sum(other => {
    if other == room_index or not share_a_wall(own, plan.rooms[other]) {
      0
    } else if residents[other].is_loud {
      2
    } else {
      1
    }
  })
}

spec fn share_a_wall(ours: [Square], theirs: [Square]) -> Bool {
  any their in theirs {
    any our in ours { boot.touches(our, their) }
  }
}

// Measures every home. The residents are in the same order as the layout's rooms.
pub fn measure(layout: Layout, residents: [Family]) -> List<Comfort> {
  require residents.size == layout.plan.rooms.size
  claim result.size == residents.size
  claim every i, home in result { is_comfort_of(layout, residents, i, home) and home.light > 0 }

  light = daylight.in_rooms(layout)
  List.filled_by(residents.size, i => Comfort {
    squares: layout.plan.rooms[i].size,
    light: light[i],
    noise: noise(layout.plan, residents, i),
    climb: layout.ways_out[i].size,
  })
}

// A neighbor counts once, however long the shared wall is. Stairs creak, but laces don't.
fn noise(plan: Plan, residents: [Family], room_index: Size) -> Int {
  require room_index < plan.rooms.size, residents.size == plan.rooms.size
  claim result == noise_heard(plan, residents, room_index)

  room = plan.rooms[room_index]
  var total: Int = plan.stairs.count(stair => borders(room, stair))
  for other, neighbor in residents {
    if other != room_index and plan.rooms[other].any(square => borders(room, square)) {
      total += if neighbor.is_loud { 2 } else { 1 }
    }
  }

  total
}

fn borders(room: [Square], square: Square) -> Bool { room.any(own => boot.touches(own, square)) }

pub data Household { family: Family, home: Comfort? }

// Whether the family asked for this, and has it.
pub spec fn Household.enjoys(self, wish: Wish) -> Bool {
  home = @home else return false
  match wish {
    :light => @family.wants_light and home.light >= 3
    :quiet => @family.wants_quiet and home.noise <= 1
    :short_climb => @family.wants_short_climb and home.climb <= 4
  }
}

pub spec fn Household.earnings(self) -> Int {
  home = @home else return 0
  5
    + 2 * home.squares
    + 5 * (Int(@enjoys(:light)) + Int(@enjoys(:quiet)) + Int(@enjoys(:short_climb)))
}

pub fn Household.has(self, wish: Wish) -> Bool { @home is some(home) and home.grants(wish) }

pub fn Household.got(self) -> List<Wish> {
  claim every wish: Wish { result.has(wish) == @enjoys(wish) }

  @family.wishes().filter(wish => @has(wish))
}

pub fn Household.missed(self) -> List<Wish> {
  claim every wish: Wish {
    result.has(wish) == (@family.wants(wish) and not @enjoys(wish))
  }

  @family.wishes().filter(wish => not @has(wish))
}

pub fn Household.points(self) -> Int {
  claim result == @earnings()

  home = @home else return 0
  points_per_home + home.squares * points_per_square + @got().size * points_per_wish
}

// The harm that a slip in the score would do, stated without its numbers: a home is always worth
// more than none, and one that's no worse in any way never scores less.
pub proof fn a_better_home_never_scores_less(family: Family, worse: Comfort, better: Comfort) {
  require worse.squares <= better.squares, worse.light <= better.light
  require worse.noise >= better.noise, worse.climb >= better.climb
  claim Household { family, home: none }.points() < Household { family, home: worse }.points()
  claim Household { family, home: worse }.points() <= Household { family, home: better }.points()
}
