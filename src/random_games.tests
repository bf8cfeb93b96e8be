// Plays random games in the app and in the model, and compares the two after every move.
import random
import ./app { App }
import ./model { Model, spot }

// How often each move is tried, out of 600, in each of the three kinds of game. Most random rooms
// are refused, so they're tried far more often than the rest. A game that tidies builds many
// stairs, so that some are in use by the time that t is pressed.
table Move  | when_building: Size | when_rearranging: Size | when_tidying: Size {
  send_away | 1                   | 1                      | 1
  undo      | 3                   | 5                      | 5
  stair     | 7                   | 7                      | 69
  take_down | 0                   | 6                      | 6
  removal   | 0                   | 32                     | 32
  tidy      | 0                   | 0                      | 8
  room      | 589                 | 549                    | 479
}

// What a game got up to, so that the test can tell whether it tried enough.
data Record {
  most_housed: Int = 0,
  played_on_after: List<Move> = [],
  // What t was pressed on.
  tidied: List<Model> = [],
}

fn hold_anywhere(edit app: App, edit rng: random.Rng) {
  for _ in 0..rng.below(4) { app.rotate() }
  app.move_by(-12, -9)

  // At the top left corner, the squares show how much space there is to move in.
  held = app.held_squares()
  width = (held.map(square => square % 12).max() else 0) + 1
  height = (held.map(square => square / 12).max() else 0) + 1
  app.move_by(rng.below(13 - width), rng.below(10 - height))
}

// Makes a move other than undo. Returns the model after the same move, or none if it refuses.
fn play(edit app: App, edit rng: random.Rng, model: Model, move: Move) -> Model? {
  if move is :send_away {
    app.send_away()
    return model.without_newcomers()
  }

  if move is :removal | :take_down { return rearrange(edit app, edit rng, model, move) }
  if move is :tidy { return tidy(edit app, model) }

  // Every other game sticks to small rooms, so that more families fit.
  app.choose(if app.game.seed % 2 == 0 { 0 } else { rng.below(3) })
  if move is :stair { app.toggle_stair() }
  hold_anywhere(edit app, edit rng)
  spots = app.held_squares().map(square => spot(square))
  app.make_move()
  if move is :stair { model.with_stair(spots[0]) } else { model.with_room(spots) }
}

// Picks a home or a stair and tries to change it. Returns none if that changes nothing.
fn rearrange(edit app: App, edit rng: random.Rng, model: Model, move: Move) -> Model? {
  order = model.picks()
  wanted = try rng.choice(order.filter(pick => (pick is :home(_)) == (move is :removal)))
  held = copy app.hand
  for pick in order {
    app.pick_next()
    if pick == wanted { break }
  }

  next = match wanted {
    :stair(at) => model.without_stair(at)
    :home(family) => {
      expect app.held_squares().map(square => spot(square)) == model.spots_of(:home(family))
      app.choose(rng.below(3))
      hold_anywhere(edit app, edit rng)
      model.with_home_moved(family, app.held_squares().map(square => spot(square)))
    }
  }

  app.make_move()
  expect app.is_picking() == (next is none)
  app.drop_pick()
  expect app.hand == held
  if next == some(model) { none } else { next }
}

fn climbs(app: App) -> List<Size?> {
  app.game.households().map(household => household.home?.climb)
}

// Takes down the spare stairs. Returns none if that changes nothing.
fn tidy(edit app: App, model: Model) -> Model? {
  before = copy app
  app.tidy()
  expect app.hand == before.hand

  // Whatever the model makes of it, t does no harm, and leaves nothing for a second t.
  expect climbs(app) == climbs(before) and app.game.score() >= before.game.score()
  once = copy app
  app.tidy()
  expect app == once

  next = model.without_spare_stairs()
  if next == model { none } else { next }
}

fn play_against_model(seed: u32, frequency: fn(Move) -> Size) -> Record {
  var app = App.new(seed), rng = random.stream(seed, 1), record = Record {}
  var model = Model.new(app.game.arrivals.map(arrival => arrival.family))
  var past = List<(Model, Move)>()
  bag = Move.all.flat_map(move => List.filled(frequency(move), move))
  expect bag.size == 600
  random_moves = List.filled_by(1500, _ => bag[rng.below(bag.size)])

  // Each game is then played out, and undone from the final score to beyond its start.
  moves = random_moves + List.filled(11, Move.send_away)
  for at, move in moves + List.filled(moves.size + 1, Move.undo) {
    before = copy app.game
    if move is :tidy and not model.is_over() { record.tidied.push(model) }
    if move is :undo {
      app.undo()
      if past.pop() is some((earlier, undone)) {
        if at < random_moves.size { record.played_on_after.push(undone) }
        model = earlier
      } else if at >= moves.size {
        break
      }
    } else if model.is_over() {
      continue
    } else if play(edit app, edit rng, model, move) is some(next) {
      past.push((model, move))
      model = next
    } else {
      expect app.game == before
      continue
    }

    game = app.game
    expect game.turn == model.turn and game.is_over() == model.is_over()
    expect game.layout.stairs_left() == model.stairs_left()
    expect game.layout.plan.stairs.map(square => spot(square)).sorted() == model.spots_of(:stair)
    expect game.removals_left() == model.removals_left
    for room_index, room in game.layout.plan.rooms {
      expect room.map(square => spot(square)) == model.spots_of(:home(game.residents[room_index]))
    }

    expect game.households().map(household => household.home)
      == model.order.map(family => model.comfort(family))
    expect game.score() == model.score()
    record.most_housed = max(record.most_housed, game.residents.size)
  }

  expect app.game == App.new(seed).game
  record
}

test "random games that only build agree with the model after every move" {
  records = List.filled_by(60, seed => play_against_model(u32(seed), move => move.when_building))

  // The boot has to get crowded for the comparison to mean much.
  expect records.count(record => record.most_housed >= 8) >= 10

  // And play has to go on after each kind of move has been undone.
  for move in [Move.room, :stair, :send_away] {
    expect records.count(record => record.played_on_after.has(move)) >= 10
  }
}

test "random games that move homes and take stairs down agree with the model after every move" {
  set_time_limit(120s)
  records = List.filled_by(60, seed => play_against_model(u32(seed), move => move.when_rearranging))
  expect records.count(record => record.most_housed >= 7) >= 10
  for move in [Move.removal, :take_down] {
    expect records.count(record => record.played_on_after.has(move)) >= 10
  }
}

test "random games that tidy with t agree with the model after every move" {
  set_time_limit(120s)
  records = List.filled_by(60, seed => play_against_model(u32(seed), move => move.when_tidying))
  expect records.count(record => record.played_on_after.has(:tidy)) >= 10

  // Some stairs have to stay because they're in use, and some of those only for their tops.
  boots = records.flat_map(record => record.tidied)
  expect boots.count(boot => boot.spare_stairs() != boot.spots_of(:stair)) >= 100
  expect boots.count(
    boot => boot.spots_underfoot()
      .any(at => boot.things[at] is :stair and not boot.trodden_spots().has(at))
  ) >= 3
}
