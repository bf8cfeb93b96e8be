// What each home is like to live in, and what its family makes of that.
import ./boot { Square }
import ./daylight
import ./family { Family, Wish }
import ./layout { Layout }
import ./plan { Plan }

pub const least_light = 3
pub const most_noise = 1
pub const longest_climb = 4

pub const points_per_home = 5
pub const points_per_square = 2
pub const points_per_wish = 5

pub data Comfort { squares: Size, light: Int, noise: Int, climb: Size }

pub fn Comfort.grants(self, wish: Wish) -> Bool {
  match wish {
    :light => @light >= least_light
    :quiet => @noise <= most_noise
    :short_climb => @climb <= longest_climb
  }
}

// Measures every home. The residents are in the same order as the layout's rooms.
pub fn measure(layout: Layout, residents: [Family]) -> List<Comfort> {
  require residents.size == layout.plan.rooms.size
  claim result.size == residents.size
  claim every i, home in result { home.climb == layout.ways_out[i].size and home.light > 0 }

  light = daylight.in_rooms(layout)
  List.filled_by(residents.size, i => Comfort {
    squares: layout.plan.rooms[i].size,
    light: light[i],
    noise: noise(layout.plan, residents, i),
    climb: layout.ways_out[i].size,
  })
}

// A neighbor counts once, however long the shared wall is. Stairs creak, but laces don't.
fn noise(plan: Plan, residents: [Family], home: Size) -> Int {
  room = plan.rooms[home]
  var total: Int = plan.stairs.count(stair => borders(room, stair))
  for other, neighbor in residents {
    if other != home and plan.rooms[other].any(square => borders(room, square)) {
      total += if neighbor.is_loud { 2 } else { 1 }
    }
  }

  total
}

fn borders(room: [Square], square: Square) -> Bool { room.any(own => boot.touches(own, square)) }

pub data Household { family: Family, home: Comfort? }

pub fn Household.has(self, wish: Wish) -> Bool { @home is some(home) and home.grants(wish) }

pub fn Household.got(self) -> List<Wish> { @family.wishes().filter(wish => @has(wish)) }
pub fn Household.missed(self) -> List<Wish> { @family.wishes().filter(wish => not @has(wish)) }

pub fn Household.points(self) -> Int {
  home = @home else return 0
  points_per_home + home.squares * points_per_square + @got().size * points_per_wish
}
