import ./scenes { face_of, surname }
import ./sketches { squares }

// Returns the lines of the sheet, with one space between words.
fn sheet(game: Game) -> List<Text> {
  var frame = Frame.new((80, 24))
  draw(edit frame, game)
  frame.text().lines().map(line => line.words().list().join(" "))
}

test "the sheet lists what each household got and missed, as the boot ended up" {
  var game = Game.new(1)
  game.move_in(squares([(4, 1), (4, 2), (5, 2)]))
  for _ in 0..3 { game.send_away() }
  game.move_in(squares([(0, 1), (1, 1), (2, 1)]))
  expect sheet(game).has("Muslins :) 3 squares, quiet 16")

  game.move_in(squares([(0, 0), (1, 0), (2, 0)]))
  game.send_away()
  game.move_in(squares([(0, 2), (1, 2), (2, 2), (0, 3)]))
  while not game.is_over() { game.send_away() }
  lines = sheet(game)
  expect lines[3..14] == [
    "Hoopers :) 3 squares, light, short climb 21",
    "Welts :( a home, short climb 0",
    "Cobbles :( a home, light 0",
    "Bobbins :( a home, short climb 0",
    "Muslins :( 3 squares quiet 11",
    "Aglets :) 3 squares, light 16",
    "Fleeces :( a home, quiet 0",
    "Darners :| 4 squares, quiet light 18",
    "Tassels :( a home, light, short climb 0",
    "Gussets :( a home, quiet, short climb 0",
    "Inkles :( a home, light, quiet 0",
  ]
  expect lines.has("4 of 11 families housed, 4 of 16 wishes granted Final score 66")
}

test "every verdict fits on the screen" {
  expect name_left + 1 + verdict(each(0..=11), each(0..=16)).size <= 80
}

fn listed(wishes: [Wish]) -> List<Text> { wishes.map(wish => wish.name.replace("_", " ")) }

test "the sheet at the end of a game agrees with the model, column by column" {
  for scene in scenes.of_game(each(scenes.games)) {
    if scene.shows_boot() { continue }
    ended = scene.built
    var housed = 0, granted = 0
    for turn, family in ended.order {
      var got = listed(ended.got(family)), missed = listed(ended.missed(family))
      granted += got.size
      if ended.comfort(family) is some(home) {
        housed += 1
        got.insert(0, "{home.squares} squares")
      } else {
        missed.insert(0, "a home")
      }

      row = 3 + turn
      expect scene.text(row, 0, 17).trim()
        == "{surname(family)}s".pad_end(8) + face_of(ended, family)
      expect scene.text(row, 17, 47).trim() == got.join(", ")
      expect scene.text(row, 47, 73).trim() == missed.join(", ")
      expect scene.text(row, from: 73).trim() == "{ended.points(family)}"
    }

    expect scene.text(2, from: 17).starts_with("Got")
      and scene.text(2, from: 47).starts_with("Missed")
    expect scene.text(15, to: 60).trim()
      == "{housed} of 11 families housed, {granted} of 16 wishes granted"
    expect scene.text(15, from: 60).trim() == "Final score {ended.score()}"
    expect scene.text(17).trim() == verdict(11 - housed, 16 - granted)
  }
}

test "the verdict only says that all is well when it is" {
  (sent_away, missed) = (each(0..=11), each(0..=16))
  said = verdict(sent_away, missed)
  expect said.contains("Not one grumble") == (sent_away == 0 and missed == 0)
  expect sent_away == 0 or not said.contains("Everyone's in")
}
