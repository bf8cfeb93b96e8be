import ./boot
import ./sketches { squares }

// The Muslins, who want quiet, live beside the cuff.
fn with_muslins() -> Game {
  var game = Game.new(1)
  while game.newcomer().family != :muslin { game.send_away() }
  game.move_in(squares([(0, 0), (1, 0), (2, 0)]))
  game
}

fn Game.after_stair(self, column: Int, row: Int) -> Game {
  var next = copy self
  next.build_stair(boot.square_at(column, row))
  next
}

test "the forecast warns of what a family would lose" {
  one_stair = with_muslins().after_stair(0, 1)
  expect forecast(:placing_stair, with_muslins(), one_stair).trim() == "A stair fits here."
  expect forecast(:placing_stair, one_stair, one_stair.after_stair(1, 1))
    == "A stair fits here: -5. The Muslins would lose their quiet."
}

test "the forecast tells of what a family would gain" {
  var game = Game.new(1)
  game.build_stair(boot.square_at(7, 8))
  game.move_in(squares([(8, 6), (8, 7), (9, 7)]))
  expect forecast(:placing_stair, game, game.after_stair(10, 8))
    == "A stair fits here: +5. The Hoopers would get a short climb."
}

test "the forecast puts a loss before a gain, since it only has space for one" {
  var game = Game.new(1)
  while game.newcomer().family != :gusset { game.send_away() }

  // They already hear one stair. Another, at their door, leads across to the one in the toe.
  for square in squares([(7, 8), (9, 8), (11, 8)]) { game.build_stair(square) }
  game.move_in(squares([(8, 6), (8, 7), (9, 7)]))
  expect forecast(:placing_stair, game, game.after_stair(10, 7))
    == "A stair fits here. The Gussets would lose their quiet. (And 1 more.)"
}

test "the longest forecast is shortened to fit the screen" {
  var game = Game.new(1)
  for square in squares([(6, 7), (6, 8), (10, 7), (10, 8)]) { game.build_stair(square) }
  game.move_in(squares([(7, 7), (8, 7), (9, 7)]))
  game.move_in(squares([(8, 5), (8, 6), (9, 6)]))
  before = copy game
  stair = boot.square_at(10, 8)
  game.take_down_stair(stair)
  line = forecast(:taking_down_stair(stair), before, game)
  expect line == "Take this stair down: -10. The Hoopers would lose their short climb. (1 more.)"
  expect line.size < 80
}

test "a refusal names the family that it protects" {
  expect refusal(with_muslins(), :shuts_in(0)) == "That would shut the Muslins in."
}
