// A plain model of the rules, which works on a grid of characters and calls none of the game's
// code.
import ./comfort { Comfort }
import ./family { Family, Wish }

// The model has its own numbering, with a border of leather.
pub const width = 14

pub const bare_boot: Text = [
  "              ",
  " ...^..       ",
  " ...|.o       ",
  " ...|..       ",
  " ...|.o       ",
  " .......      ",
  " ......o|.    ",
  " .......|.o.  ",
  " .......|.... ",
  " ...........> ",
  "              ",
].join("")

// These are written out from NOTES.md, so that the model doesn't follow a slip in the game's table.
const want_light: List<Family> = [:aglet, :cobble, :darner, :hooper, :inkle, :tassel]
const want_quiet: List<Family> = [:darner, :fleece, :gusset, :inkle, :muslin]
const want_short_climb: List<Family> = [:bobbin, :gusset, :hooper, :tassel, :welt]
pub const loud: List<Family> = [:bobbin, :cobble, :hooper]

const directions = [-1, 1, -width, width]
pub const unreachable = 999

pub type Thing = nothing_built | stair | home(Family)
pub data Model { order: List<Family>, turn: Int, things: List<Thing>, removals_left: Int = 3 }

pub fn Model.new(order: List<Family>) -> Model {
  Model { order, turn: 0, things: List.filled(bare_boot.size, Thing.nothing_built) }
}

pub fn spot(square: Int) -> Int { (square / 12 + 1) * width + square % 12 + 1 }

pub fn Model.is_over(self) -> Bool { @turn == 11 }
pub fn Model.stairs_left(self) -> Int { 6 - @things.count(thing => thing is :stair) }

pub fn Model.is_air(self, at: Int) -> Bool { bare_boot[at] != ' ' and @things[at] is not :home(_) }

fn Model.can_climb(self, at: Int) -> Bool {
  @is_air(at) and (@things[at] is :stair or bare_boot[at] is '|' | '^')
}

pub fn Model.can_stand(self, at: Int) -> Bool {
  @is_air(at) and (@can_climb(at) or @can_climb(at + width) or not @is_air(at + width))
}

// Whether there's a way between two spots, as long as both can be stood on.
pub fn Model.is_joined(self, a: Int, b: Int) -> Bool {
  (a - b).abs() == 1 or ((a - b).abs() == width and @can_climb(max(a, b)))
}

// Counts the squares from each spot to the outside, for a walker or for light.
pub fn Model.distances(self, is_walking: Bool) -> List<Int> {
  var distances = List.filled(bare_boot.size, unreachable), queue = Deque<(Int, Int)>()
  for at, mark in bare_boot.bytes {
    if mark is '^' | '>' or (mark == 'o' and not is_walking) { queue.push_back((at, 1)) }
  }

  while queue.pop_front() is some((at, distance)) {
    if distances[at] != unreachable or not @is_air(at) { continue }
    if is_walking and not @can_stand(at) { continue }
    distances[at] = distance
    for direction in directions {
      if not is_walking or @is_joined(at, at + direction) {
        queue.push_back((at + direction, distance + 1))
      }
    }
  }

  distances
}

// The light in each spot that isn't built over.
pub fn Model.daylight(self) -> List<Int> {
  @distances(false).map(distance => if distance == unreachable { 0 } else { max(5 - distance, 1) })
}

pub fn Model.comfort(self, family: Family) -> Comfort? {
  if not @things.has(:home(family)) { return none }
  walks = @distances(true)
  daylight = @daylight()
  var squares = 0, light = 0, climb = unreachable
  var neighbors = List<Family>(), stairs = List<Int>()
  for at, thing in @things {
    if thing != :home(family) { continue }
    squares += 1
    climb = min(climb, min(walks[at - 1], walks[at + 1]))
    if bare_boot[at] is 'o' | '^' | '>' { light = 5 }
    for direction in directions {
      near = at + direction
      light = max(light, daylight[near])
      if @things[near] is :stair { stairs.push_unique(near) }
      if @things[near] is :home(other) and other != family { neighbors.push_unique(other) }
    }
  }

  noise = stairs.size + neighbors.size + neighbors.count(other => loud.has(other))
  Comfort { squares, light, noise, climb }
}

pub fn wishes(family: Family) -> List<Wish> {
  Wish.all.filter(wish => match wish {
    :light => want_light.has(family)
    :quiet => want_quiet.has(family)
    :short_climb => want_short_climb.has(family)
  })
}

pub fn Model.got(self, family: Family) -> List<Wish> {
  home = @comfort(family) else return []
  wishes(family).filter(wish => match wish {
    :light => home.light >= 3
    :quiet => home.noise <= 1
    :short_climb => home.climb <= 4
  })
}

pub fn Model.missed(self, family: Family) -> List<Wish> {
  got = @got(family)
  wishes(family).filter(wish => not got.has(wish))
}

pub fn Model.points(self, family: Family) -> Int {
  home = @comfort(family) else return 0
  5 + 2 * home.squares + 5 * @got(family).size
}

pub fn Model.score(self) -> Int { @order.sum(family => @points(family)) }

pub fn Model.is_shut_in(self, family: Family) -> Bool {
  @comfort(family)?.climb == some(unreachable)
}

// Returns none if the family may not have this room.
pub fn Model.with_home(self, family: Family, spots: [Int]) -> Model? {
  if spots.any(at => not @is_air(at) or @things[at] is :stair) { return none }
  next = @with_any(:home(family), spots)
  if @order.any(anyone => next.is_shut_in(anyone)) { none } else { next }
}

pub fn Model.with_room(self, spots: [Int]) -> Model? {
  @with_home(@order[@turn], spots).map(next => Model { ..next, turn: @turn + 1 })
}

pub fn Model.with_stair(self, at: Int) -> Model? {
  if @stairs_left() == 0 or not @is_air(at) or @can_climb(at) { return none }
  var next = copy self
  next.things[at] = :stair
  next
}

pub fn Model.spots_of(self, thing: Thing) -> List<Int> {
  List.filled_by(@things.size, at => Int(at)).filter(at => @things[at] == thing)
}

// Puts a thing on these spots without asking whether it's allowed.
pub fn Model.with_any(self, thing: Thing, spots: [Int]) -> Model {
  var next = copy self
  for at in spots { next.things[at] = thing }
  next
}

pub fn Model.without_home(self, family: Family) -> Model {
  @with_any(:nothing_built, @spots_of(:home(family)))
}

// A home that's put on just the spots that it has isn't moved, and uses no removal.
pub fn Model.with_home_moved(self, family: Family, spots: [Int]) -> Model? {
  if spots.sorted() == @spots_of(:home(family)) { return self }
  moved = try @without_home(family).with_home(family, spots)
  Model { ..moved, removals_left: @removals_left - 1 }
}

pub fn Model.without_stair(self, at: Int) -> Model? {
  next = @with_any(:nothing_built, [at])
  if @order.any(family => next.is_shut_in(family)) { none } else { next }
}

// Follows every way out that's as short as its family's climb, a step at a time.
pub fn Model.trodden_spots(self) -> List<Int> {
  walks = @distances(true)
  var trodden = List<Int>(), to_visit = List<Int>()
  for family in @order {
    home = @comfort(family) else continue
    doorsteps = @spots_of(:home(family)).flat_map(at => [at - 1, at + 1])
    to_visit += doorsteps.filter(at => walks[at] == home.climb)
  }

  while to_visit.pop() is some(at) {
    if trodden.has(at) { continue }
    trodden.push(at)
    for direction in directions {
      next = at + direction
      if @is_joined(at, next) and walks[next] == walks[at] - 1 { to_visit.push(next) }
    }
  }

  trodden
}

// The spots that a shortest way out stands on the top of, having no lace or stair to hold.
pub fn Model.spots_underfoot(self) -> List<Int> {
  @trodden_spots().filter(at => not @can_climb(at)).map(at => at + width)
}

pub fn Model.spare_stairs(self) -> List<Int> {
  in_use = @trodden_spots() + @spots_underfoot()
  @spots_of(:stair).filter(at => not in_use.has(at))
}

pub fn Model.without_spare_stairs(self) -> Model { @with_any(:nothing_built, @spare_stairs()) }

pub type Pick = home(Family) | stair(at: Int)

// What m goes through, in order.
pub fn Model.picks(self) -> List<Pick> {
  movable = @order.filter(family => @removals_left > 0 and @things.has(:home(family)))
  movable.map(family => Pick.home(family)) + @spots_of(:stair).map(at => Pick.stair(at))
}

pub fn Model.without_newcomers(self) -> Model { Model { ..self, turn: @turn + 1 } }

test "each family has the wishes that the notes give it, and only three are loud" {
  expect Family.all.size == 11
  expect Family.all.filter(family => family.wants(:light)) == want_light
  expect Family.all.filter(family => family.wants(:quiet)) == want_quiet
  expect Family.all.filter(family => family.wants(:short_climb)) == want_short_climb
  expect Family.all.filter(family => family.is_loud) == loud
}
