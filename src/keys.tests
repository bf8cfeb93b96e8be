import ./game { Game }
import ./screens { TestTerminal, key_run, message_after, missing_after, quits_after, screen_after }

// The three shapes on the card.
fn shapes_after(keys: Str) -> List<List<Char>> {
  screen_after(keys).lines()[5..9].map(line => copy line.pad_end(80).char_list()[33..])
}

test "the arrows and Enter do the same as the letters and Space" {
  expect screen_after("\x1b[A\x1b[C\x1b[C\x1b[B\x1b[D\r") == screen_after("klljh ")
  expect screen_after("klljh ") != screen_after(" ")
}

test "s picks up a stair, and u takes it back" {
  expect screen_after("s ").contains("s room") and screen_after("s s").contains("s stair")
  expect screen_after("s k").contains("╟──╢") and not screen_after("s ku").contains("╟──╢")
}

test "f goes through the boot in reading order" {
  for presses, climb in [9, 8, 7, 6, 5, 4] {
    hoopers = screen_after("f".repeat(presses + 1)).lines()[11]
    expect hoopers.contains("> Hooper!")
      and hoopers.trim_suffix("✓").trim_suffix("✗").ends_with(" {climb}")
  }

  expect message_after("ffffff") == "It fits: +21."
}

test "the README's first move goes as shown" {
  expect screen_after("").contains("The Hoopers  want light and a short climb")
  expect missing_after("ffffff", ["> Hooper!    3✓    0     4✓", "It fits: +21."]) == []
  expect missing_after("ffffff\r", ["Score 21", "The Welts  want"]) == []
  expect message_after("ffffff\r") == "The Hoopers already live there."
}

test "f puts down a held stair, and r doesn't turn the room behind one" {
  expect screen_after("sf") == screen_after("f")
  expect screen_after("srs") == screen_after("")
}

test "u keeps what's held within a turn, and offers an earlier family's shapes afresh" {
  built = "2r sk "
  expect missing_after(built, ["Score 13", "Stairs 5"]) == []
  expect missing_after("{built}u", ["Stairs 6", "s room"]) == []
  expect message_after("{built}u") == "A stair fits here."
  expect missing_after("{built}uu", ["Score 0", "The Hoopers  want", "[1]", "s stair"]) == []
  expect shapes_after("{built}uu") == shapes_after("") and shapes_after("2r1") != shapes_after("")
}

test "n starts the next game, but only once this one is over" {
  expect screen_after(" n") == screen_after(" ")
  expect screen_after("x".repeat(11) + "nu").contains("Game 2")
}

test "no run of keys breaks the game, and undo leads all the way back" (
  seed: u32,
  choices: [u8; 12],
) {
  var terminal = TestTerminal.new(seed)
  for choice in choices {
    terminal.press(key_run(choice))
    expect terminal.screen().contains("Eleven Families")
  }

  // Besides the eleven turns, each run of keys makes one move at most.
  edit app = terminal.app
  for _ in 0..11 + choices.size { app.undo() }
  expect app.game == Game.new(app.game.seed)
}

test "undo leads all the way back from a game with more moves than turns and stairs" {
  // A stair is built four times and taken down three, so with the turns there are 18 moves.
  ended = "s M  M  M  {"x".repeat(11)}"
  expect screen_after(ended + "u".repeat(17)).contains("Stairs 5")
  expect screen_after(ended + "u".repeat(18)).contains("Stairs 6")
  expect quits_after(ended + "u".repeat(18) + "q")
}
