// Plays random games against a plain model of the rules, which works on a grid of characters and
// calls none of the game's code.
import random
import ./comfort { Comfort }
import ./family { Family }
import ./game { Game }

// The model has its own numbering, with a border of leather.
const width = 14

const bare_boot: Text = [
  "              ",
  " ...^..       ",
  " ...|.o       ",
  " ...|..       ",
  " ...|.o       ",
  " .......      ",
  " ......o|.    ",
  " .......|.o.  ",
  " .......|.... ",
  " ...........> ",
  "              ",
].join("")

// These are written out from NOTES.md, so that the model doesn't follow a slip in the game's table.
const want_light: List<Family> = [:aglet, :cobble, :darner, :hooper, :inkle, :tassel]
const want_quiet: List<Family> = [:darner, :fleece, :gusset, :inkle, :muslin]
const want_short_climb: List<Family> = [:bobbin, :gusset, :hooper, :tassel, :welt]
const loud: List<Family> = [:bobbin, :cobble, :hooper]

const directions = [-1, 1, -width, width]
const unreachable = 999

type Thing = nothing_built | stair | home(Family)
type Model { things: List<Thing> }

fn spot(square: Int) -> Int { (square / 12 + 1) * width + square % 12 + 1 }

fn Model.is_air(self, at: Int) -> Bool { bare_boot[at] != ' ' and @things[at] is not :home(_) }

fn Model.can_climb(self, at: Int) -> Bool {
  @is_air(at) and (@things[at] is :stair or bare_boot[at] is '|' | '^')
}

fn Model.can_stand(self, at: Int) -> Bool {
  @is_air(at) and (@can_climb(at) or @can_climb(at + width) or not @is_air(at + width))
}

// Counts the squares from each spot to the outside, for a walker or for light.
fn Model.distances(self, is_walking: Bool) -> List<Int> {
  var distances = List.filled(bare_boot.size, unreachable), queue = Deque<(Int, Int)>()
  for at, mark in bare_boot.bytes {
    if mark is '^' | '>' or (mark == 'o' and not is_walking) { queue.push_back((at, 1)) }
  }

  while queue.pop_front() is some((at, distance)) {
    if distances[at] != unreachable or not @is_air(at) { continue }
    if is_walking and not @can_stand(at) { continue }
    distances[at] = distance
    for direction in directions {
      if not is_walking or direction.abs() == 1 or @can_climb(max(at, at + direction)) {
        queue.push_back((at + direction, distance + 1))
      }
    }
  }

  distances
}

fn Model.comfort(self, family: Family) -> Comfort? {
  if not @things.has(:home(family)) { return none }
  walks = @distances(true)
  beams = @distances(false)
  var squares = 0, light = 0, climb = unreachable
  var neighbors = List<Family>(), stairs = List<Int>()
  for at, thing in @things {
    if thing != :home(family) { continue }
    squares += 1
    climb = min(climb, min(walks[at - 1], walks[at + 1]))
    if bare_boot[at] is 'o' | '^' | '>' { light = 5 }
    for direction in directions {
      near = at + direction
      if beams[near] != unreachable { light = max(light, max(5 - beams[near], 1)) }
      if @things[near] is :stair { stairs.push_unique(near) }
      if @things[near] is :home(other) and other != family { neighbors.push_unique(other) }
    }
  }

  noise = stairs.size + neighbors.size + neighbors.count(other => loud.has(other))
  Comfort { squares, light, noise, climb }
}

fn Model.points(self, family: Family) -> Int {
  home = @comfort(family) else return 0
  wishes = [
    want_light.has(family) and home.light >= 3,
    want_quiet.has(family) and home.noise <= 1,
    want_short_climb.has(family) and home.climb <= 4,
  ]
  5 + 2 * home.squares + 5 * wishes.count(is_met => is_met)
}

fn Model.move_in(edit self, family: Family, spots: [Int]) -> Bool {
  if spots.any(at => not @is_air(at) or @things[at] is :stair) { return false }
  for at in spots { @things[at] = :home(family) }
  if Family.all.all(other => @comfort(other)?.climb != some(unreachable)) { return true }
  for at in spots { @things[at] = :nothing_built }
  false
}

fn Model.build_stair(edit self, at: Int) -> Bool {
  if @things.count(thing => thing is :stair) == 6 or not @is_air(at) or @can_climb(at) {
    return false
  }

  @things[at] = :stair
  true
}

test "each family has the wishes that the notes give it, and only three are loud" {
  expect Family.all.size == 11
  expect Family.all.filter(family => family.wants(:light)) == want_light
  expect Family.all.filter(family => family.wants(:quiet)) == want_quiet
  expect Family.all.filter(family => family.wants(:short_climb)) == want_short_climb
  expect Family.all.filter(family => family.is_loud) == loud
}

// Returns how many families were housed.
fn play_against_model(seed: u32) -> Int {
  var game = Game.new(seed), rng = random.stream(seed, 1)
  var model = Model { things: List.filled(bare_boot.size, Thing.nothing_built) }
  for _ in 0..1000 {
    if game.is_over() { break }
    var is_built = true
    if rng.below(80) == 0 {
      square = rng.below(108)
      game.build_stair(square) catch _ { is_built = false }
      expect model.build_stair(spot(square)) == is_built
    } else {
      arrival = game.newcomer()

      // Every other game sticks to small rooms, so that more families fit.
      var shape = arrival.shapes[if seed % 2 == 0 { 0 } else { rng.below(3) }]
      for _ in 0..rng.below(4) { shape = shape.turned() }
      room = shape.at(rng.below(13 - shape.width), rng.below(10 - shape.height))
      game.move_in(room) catch _ { is_built = false }
      expect model.move_in(arrival.family, room.map(square => spot(square))) == is_built
    }

    if not is_built { continue }
    for household in game.households() { expect household.home == model.comfort(household.family) }
    expect game.score() == Family.all.sum(family => model.points(family))
  }

  game.residents.size
}

test "random games agree with the model after every move" {
  housed = List.filled_by(60, seed => play_against_model(u32(seed)))

  // The boot has to get crowded for the comparison to mean much.
  expect housed.count(families => families >= 8) >= 10
}
