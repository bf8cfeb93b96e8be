import ./boot
import ./screens { message_after, screen_after, until_crowded }
import ./sketches { squares }

// The Muslins, who want quiet, live beside the cuff.
fn with_muslins() -> Game {
  var game = Game.new(1)
  while game.newcomer().family != :muslin { game.send_away() }
  game.move_in(squares([(0, 0), (1, 0), (2, 0)]))
  game
}

fn Game.after_stair(self, column: Int, row: Int) -> Game {
  var next = copy self
  next.build_stair(boot.square_at(column, row))
  next
}

test "the forecast warns of what a family would lose" {
  one_stair = with_muslins().after_stair(0, 1)
  expect forecast(:placing_stair, with_muslins(), one_stair).trim() == "A stair fits here."
  expect forecast(:placing_stair, one_stair, one_stair.after_stair(1, 1))
    == "A stair fits here: -5. The Muslins would lose their quiet."
}

test "the forecast tells of what a family would gain" {
  var game = Game.new(1)
  game.build_stair(boot.square_at(7, 8))
  game.move_in(squares([(8, 6), (8, 7), (9, 7)]))
  expect forecast(:placing_stair, game, game.after_stair(10, 8))
    == "A stair fits here: +5. The Hoopers would get a short climb."
}

test "the forecast puts a loss before a gain, since it only has space for one" {
  var game = Game.new(1)
  while game.newcomer().family != :gusset { game.send_away() }

  // They already hear one stair. Another, at their door, leads across to the one in the toe.
  for square in squares([(7, 8), (9, 8), (11, 8)]) { game.build_stair(square) }
  game.move_in(squares([(8, 6), (8, 7), (9, 7)]))
  expect forecast(:placing_stair, game, game.after_stair(10, 7))
    == "A stair fits here. The Gussets would lose their quiet. (And 1 more.)"
}

test "the longest forecast is shortened to fit the screen" {
  var game = Game.new(1)
  for square in squares([(6, 7), (6, 8), (10, 7), (10, 8)]) { game.build_stair(square) }
  game.move_in(squares([(7, 7), (8, 7), (9, 7)]))
  game.move_in(squares([(8, 5), (8, 6), (9, 6)]))
  before = copy game
  stair = boot.square_at(10, 8)
  game.take_down_stair(stair)
  line = forecast(:taking_down_stair(stair), before, game)
  expect line == "Take this stair down: -10. The Hoopers would lose their short climb. (1 more.)"
  expect line.size < 80
}

test "a refusal names the family that it protects" {
  expect refusal(with_muslins(), :shuts_in(0)) == "That would shut the Muslins in."
}

test "the screen says why a room is refused" {
  expect screen_after(" ").contains("The Hoopers already live there.")
  expect screen_after(" jlll").contains("That would shut the Hoopers in.")
}

test "a room that's refused for two reasons is told the one on its first square" {
  expect message_after(" sk s") == "There's a stair in the way."
  expect message_after(" sllj sh") == "The Hoopers already live there."
}

test "a seventh stair is told that there are none left, even outside the boot" {
  expect message_after("s l l l l l kkkkkkkkllllll")
    == "There are no stairs left. Press s to go back to the room."
}

test "a room that's beside a lace isn't told that it needs one" {
  // The lower lace stops short of the sole, so it leads nowhere.
  screen = screen_after("lllllkk")
  expect screen.contains("no way out") and not screen.contains("needs a path, a lace")
}

test "f says when a shape fits nowhere, until something changes" {
  expect screen_after(until_crowded).contains("fits nowhere")
  expect not screen_after(until_crowded + each("1", "s", "x", "u")).contains("fits nowhere")
}

test "f doesn't suggest a stair when there are none left" {
  screen = screen_after("skkkkkkkk l l ll l j {until_crowded}")
  expect screen.contains("Stairs 0") and screen.contains("fits nowhere")
  expect not screen.contains("add a stair")
}

test "fits nowhere suggests m only when there's something to pick" {
  expect message_after(until_crowded)
    == "This shape fits nowhere. Try another, add a stair, m to pick or x to send away."
  expect message_after(" ml ml ml {until_crowded}")
    == "This shape fits nowhere. Try another, add a stair, or send them away with x."
}

test "the newcomers' fits nowhere waits while something is picked, and goes with a change" {
  crowded = "skkkkkkkk {until_crowded}"
  expect message_after(crowded).contains("fits nowhere")
  expect not message_after(crowded + each("m", "M", "M ")).contains("fits nowhere")
  expect screen_after(crowded + each("mu", "Mu", "m ")) == screen_after(crowded)
}

test "fits nowhere goes when t takes something down, and not otherwise" {
  expect message_after("{until_crowded}t").contains("fits nowhere")
  expect message_after("skkkkkkkk {until_crowded}").contains("fits nowhere")
  expect not message_after("skkkkkkkk {until_crowded}t").contains("fits nowhere")
}
