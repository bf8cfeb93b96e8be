// One game: who arrives when, and where they end up.
import random
import ./boot { Square }
import ./comfort { Household }
import ./family { Family }
import ./layout { Layout, is_legal }
import ./plan { Room }
import ./shape { Shape }

pub data Arrival { family: Family, shapes: [Shape; 3] }

pub type Game {
  pub readonly seed: u32,
  pub readonly arrivals: List<Arrival>,
  // How many families have been housed or sent away.
  pub readonly turn: Size,
  pub readonly layout: Layout,
  // Who lives in each of the layout's rooms.
  pub readonly residents: List<Family>,
}
  claim @turn <= @arrivals.size
  claim @residents.size == @layout.plan.rooms.size

pub fn Game.new(seed: u32) -> Game {
  var rng = random.new(seed), families = Family.all.map(family => family)
  rng.shuffle(edit families)
  arrivals = families.map(family => Arrival {
    family,
    shapes: [
      pick(edit rng, shape.small),
      pick(edit rng, shape.medium),
      pick(edit rng, shape.large),
    ],
  })

  Game { seed, arrivals, turn: 0, layout: Layout.new(), residents: [] }
}

fn pick(edit rng: random.Rng, shapes: [Shape]) -> Shape { shapes[rng.below(shapes.size)] }

pub fn Game.is_over(self) -> Bool { @turn == @arrivals.size }

pub fn Game.newcomer(self) -> Arrival {
  require not @is_over()

  @arrivals[@turn]
}

pub fn Game.move_in(edit self, room: Room) {
  require not @is_over()
  claim if fails { identical(self, old self) }
  claim succeeds == is_legal((old @layout).plan.with_room(room))
  claim if succeeds {
    @layout.plan == (old @layout).plan.with_room(room)
      and @residents == old @residents + [@arrivals[old @turn].family]
      and @turn == old @turn + 1
  }

  family = @newcomer().family
  @layout = @layout.with_room(room)
  @residents.push(family)
  @turn += 1
}

pub fn Game.build_stair(edit self, square: Square) {
  claim if fails { identical(self, old self) }

  @layout = @layout.with_stair(square)
}

pub fn Game.send_away(edit self) {
  require not @is_over()

  @turn += 1
}

// Every family, in order of arrival. Nothing here is stored, so it can't be out of date.
pub fn Game.households(self) -> List<Household> {
  claim result.size == @arrivals.size
  claim every i, household in result { household.family == @arrivals[i].family }
  claim every household in result {
    if @residents.find(household.family) is some(room) {
      household.home is some(home) and home.climb == @layout.ways_out[room].size and home.light > 0
    } else {
      household.home is none
    }
  }

  homes = comfort.measure(@layout, @residents)
  @arrivals.map(arrival => Household {
    family: arrival.family,
    home: @residents.find(arrival.family).map(room => homes[room]),
  })
}

pub fn Game.score(self) -> Int { @households().sum(household => household.points()) }
