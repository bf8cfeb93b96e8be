import ./sketches { squares }

test "all eleven families arrive once, each with three sizes of room" (seed: u32) {
  arrivals = Game.new(seed).arrivals
  expect arrivals.size == 11
  expect Family.all.all(family => arrivals.any(arrival => arrival.family == family))
  expect arrivals.all(arrival => arrival.shapes.map(offer => offer.cells.size) == [3, 4, 5])
}

test "the seed decides the game" {
  expect Game.new(1) == Game.new(1) and Game.new(1).arrivals != Game.new(2).arrivals
}

test "a game in which everyone is sent away scores nothing" {
  var game = Game.new(1)
  for _ in 0..11 { game.send_away() }
  expect game.is_over() and game.score() == 0 and game.households().size == 11
}

test "a later room changes an earlier family's climb and noise" {
  var game = Game.new(1)
  game.send_away()
  game.move_in(squares([(0, 8), (1, 8), (2, 8)]))
  expect game.households()[1].home is some(before) and before.climb == 9 and before.noise == 0

  for square in squares([(3, 8), (7, 8)]) { game.build_stair(square) }
  game.move_in(squares([(4, 8), (5, 8), (6, 8)]))
  expect game.households()[1].home is some(after) and after.climb == 11 and after.noise == 1
  expect game.households()[0].home is none
}

test "taking a stair down can lengthen a climb, and takes nobody's turn" {
  var game = Game.new(1)
  for square in squares([(7, 8), (10, 8)]) { game.build_stair(square) }
  game.move_in(squares([(8, 6), (8, 7), (9, 7)]))
  expect game.households()[0].has(:short_climb)

  game.take_down_stair(boot.square_at(10, 8))
  expect game.households()[0].home?.climb == some(6)
  expect game.turn == 1 and game.layout.stairs_left() == 5
}

test "a removal is counted, and changes the neighbors' comfort too" {
  var game = Game.new(1)
  for row in 0..2 { game.move_in(squares([(0, row), (1, row), (2, row)])) }
  expect game.households()[1].home?.noise == some(2) and game.removals_left() == 3

  game.move_home(0, squares([(0, 8), (1, 8), (2, 8)]))
  expect game.households()[1].home?.noise == some(0) and game.removals_left() == 2
  expect game.households()[0].home?.climb == some(9) and game.turn == 2
}

test "a home with no doorstep is told of its old roof only if there's a path on that" {
  var game = Game.new(1)
  game.move_in(squares([(4, 8), (5, 8), (6, 8)]))
  beside_roof = squares([(1, 7), (2, 7), (3, 7)])
  expect game.move_home(0, beside_roof) fails :no_doorstep

  // This stair joins the roof to the sole.
  game.build_stair(boot.square_at(7, 8))
  expect game.move_home(0, beside_roof) fails :doorstep_on_old_roof
  expect game.move_home(0, squares([(0, 7), (1, 7), (2, 7)])) fails :no_doorstep
}

test "taking the spare stairs down quiets a home, and takes no turn and no removal" {
  var game = Game.new(1)
  game.move_in(squares([(0, 8), (1, 8), (2, 8)]))
  before = copy game
  for square in squares([(0, 7), (2, 7)]) { game.build_stair(square) }
  expect game.households()[0].home?.noise == some(2)

  game.tidy()
  expect game.households()[0].home?.noise == some(0) and game == before
}
