import ./sketches { squares }

// Returns the lines of the sheet, with one space between words.
fn sheet(game: Game) -> List<Text> {
  var frame = Frame.new((80, 24))
  draw(edit frame, game)
  frame.text().lines().map(line => line.words().list().join(" "))
}

test "the sheet lists what each household got and missed, as the boot ended up" {
  var game = Game.new(1)
  game.move_in(squares([(4, 1), (4, 2), (5, 2)]))
  for _ in 0..3 { game.send_away() }
  game.move_in(squares([(0, 1), (1, 1), (2, 1)]))
  expect sheet(game).has("Muslins :) 3 squares, quiet 16")

  game.move_in(squares([(0, 0), (1, 0), (2, 0)]))
  game.send_away()
  game.move_in(squares([(0, 2), (1, 2), (2, 2), (0, 3)]))
  while not game.is_over() { game.send_away() }
  lines = sheet(game)
  expect lines[3..14] == [
    "Hoopers :) 3 squares, light, short climb 21",
    "Welts :( a home, short climb 0",
    "Cobbles :( a home, light 0",
    "Bobbins :( a home, short climb 0",
    "Muslins :( 3 squares quiet 11",
    "Aglets :) 3 squares, light 16",
    "Fleeces :( a home, quiet 0",
    "Darners :| 4 squares, quiet light 18",
    "Tassels :( a home, light, short climb 0",
    "Gussets :( a home, quiet, short climb 0",
    "Inkles :( a home, light, quiet 0",
  ]
  expect lines.has("4 of 11 families housed, 4 of 16 wishes granted Final score 66")
}

test "every verdict fits on the screen" {
  expect name_left + 1 + verdict(each(0..=11), each(0..=16)).size <= 80
}
