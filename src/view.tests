import ./game { Game }
import ./screens {
  TestTerminal, key_run, key_runs_for, message_after, missing_after, question, quits_after,
  screen_after, terminal_after, until_crowded,
}

test "the arrows and Enter do the same as the letters and Space" {
  expect screen_after("\x1b[A\x1b[C\x1b[C\x1b[B\x1b[D\r") == screen_after("klljh ")
  expect screen_after("klljh ") != screen_after(" ")
}

test "s picks up a stair, and u takes it back" {
  expect screen_after("s ").contains("s room") and screen_after("s s").contains("s stair")
  expect screen_after("s k").contains("╟──╢") and not screen_after("s ku").contains("╟──╢")
}

test "the screen says why a room is refused" {
  expect screen_after(" ").contains("The Hoopers already live there.")
  expect screen_after(" jlll").contains("That would shut the Hoopers in.")
}

test "a room that's refused for two reasons is told the one on its first square" {
  expect message_after(" sk s") == "There's a stair in the way."
  expect message_after(" sllj sh") == "The Hoopers already live there."
}

test "a seventh stair is told that there are none left, even outside the boot" {
  expect message_after("s l l l l l kkkkkkkkllllll")
    == "There are no stairs left. Press s to go back to the room."
}

test "a room that's beside a lace isn't told that it needs one" {
  // The lower lace stops short of the sole, so it leads nowhere.
  screen = screen_after("lllllkk")
  expect screen.contains("no way out") and not screen.contains("needs a path, a lace")
}

test "n starts the next game, but only once this one is over" {
  expect screen_after(" n") == screen_after(" ")
  expect screen_after("x".repeat(11) + "nu").contains("Game 2")
}

test "f goes through the boot in reading order" {
  for presses, climb in [9, 8, 7, 6, 5, 4] {
    hoopers = screen_after("f".repeat(presses + 1)).lines()[11]
    expect hoopers.contains("> Hooper!")
      and hoopers.trim_suffix("✓").trim_suffix("✗").ends_with(" {climb}")
  }

  expect message_after("ffffff") == "It fits: +21."
}

test "f puts down a held stair, and r doesn't turn the room behind one" {
  expect screen_after("sf") == screen_after("f")
  expect screen_after("srs") == screen_after("")
}

test "u keeps what's held within a turn, and offers an earlier family's shapes afresh" {
  built = "2r sk "
  expect missing_after(built, ["Score 13", "Stairs 5"]) == []
  expect missing_after("{built}u", ["Stairs 6", "s room"]) == []
  expect message_after("{built}u") == "A stair fits here."
  expect missing_after("{built}uu", ["Score 0", "The Hoopers  want", "[1]", "s stair"]) == []
  expect shapes_after("{built}uu") == shapes_after("") and shapes_after("2r1") != shapes_after("")
}

// The three shapes on the card.
fn shapes_after(keys: Str) -> List<List<Char>> {
  screen_after(keys).lines()[5..9].map(line => copy line.pad_end(80).char_list()[33..])
}

test "f says when a shape fits nowhere, until something changes" {
  expect screen_after(until_crowded).contains("fits nowhere")
  expect not screen_after(until_crowded + each("1", "s", "x", "u")).contains("fits nowhere")
}

test "f doesn't suggest a stair when there are none left" {
  screen = screen_after("skkkkkkkk l l ll l j {until_crowded}")
  expect screen.contains("Stairs 0") and screen.contains("fits nowhere")
  expect not screen.contains("add a stair")
}

test "fits nowhere suggests m only when there's something to pick" {
  expect message_after(until_crowded)
    == "This shape fits nowhere. Try another, add a stair, m to pick or x to send away."
  expect message_after(" ml ml ml {until_crowded}")
    == "This shape fits nowhere. Try another, add a stair, or send them away with x."
}

test "the newcomers' fits nowhere waits while something is picked, and goes with a change" {
  crowded = "skkkkkkkk {until_crowded}"
  expect message_after(crowded).contains("fits nowhere")
  expect not message_after(crowded + each("m", "M", "M ")).contains("fits nowhere")
  expect screen_after(crowded + each("mu", "Mu", "m ")) == screen_after(crowded)
}

test "a terminal that's too small pauses the game, and can still quit" {
  var terminal = TestTerminal.new(size: each((79, 24), (80, 23), (30, 5)))
  terminal.press(" ")
  expect terminal.screen().contains("80") and terminal.app == App.new(1)
  terminal.press("q")
  expect terminal.has_quit()
}

test "the question waits while the terminal is too small" {
  var terminal = terminal_after(" q")
  asking = terminal.screen()
  terminal.resize((79, 24))
  terminal.press(each("", "y", "x"))
  expect terminal.screen().contains("Enlarge") and not terminal.has_quit()
  terminal.resize((80, 24))
  expect terminal.screen() == asking
}

test "q quits at once while the terminal is too small, even with a game to lose" {
  var terminal = terminal_after(each(" ", " q"))
  terminal.resize((80, 23))
  terminal.press("q")
  expect terminal.has_quit()
}

// Resizes the terminal, and returns what it then shows as one line.
fn words_at(size: (Int, Int), edit terminal: TestTerminal) -> Text {
  terminal.resize(size)
  terminal.screen().words().list().join(" ")
}

const too_small = "This boot is a size 80 by 24. Enlarge the terminal, or press q to quit."

const too_small_with_warning =
  "This boot is a size 80 by 24. Enlarge the terminal, or press q to quit and lose this game."

test "a terminal that's too small warns that q would lose the game, once there's one to lose" {
  var terminal = TestTerminal.new()
  expect words_at((79, 24), edit terminal) == too_small
  terminal.resize((80, 24))
  terminal.press(each(" ", " ?", " m", " q"))
  expect words_at((79, 24), edit terminal) == too_small_with_warning
  expect words_at((40, 10), edit terminal) == too_small_with_warning
  terminal.press("q")
  expect terminal.has_quit()
}

test "it doesn't warn once the game is over" {
  var terminal = terminal_after(" {"x".repeat(10)}")
  expect terminal.screen().contains("Final score")
  expect words_at((79, 24), edit terminal) == too_small
}

test "a large terminal has the game in the middle" {
  screen = TestTerminal.new(size: (100, 30)).screen()
  expect screen.lines()[3].starts_with(" ".repeat(11) + "Eleven")
}

test "fits nowhere goes when t takes something down, and not otherwise" {
  expect message_after("{until_crowded}t").contains("fits nowhere")
  expect message_after("skkkkkkkk {until_crowded}").contains("fits nowhere")
  expect not message_after("skkkkkkkk {until_crowded}t").contains("fits nowhere")
}

test "no run of keys breaks the game, and undo leads all the way back" (
  seed: u32,
  choices: [u8; 12],
) {
  var terminal = TestTerminal.new(seed)
  for choice in choices {
    terminal.press(key_run(choice))
    expect terminal.screen().contains("Eleven Families")
  }

  // Besides the eleven turns, each run of keys makes one move at most.
  edit app = terminal.app
  for _ in 0..11 + choices.size { app.undo() }
  expect app.game == Game.new(app.game.seed)
}

test "undo leads all the way back from a game with more moves than turns and stairs" {
  // A stair is built four times and taken down three, so with the turns there are 18 moves.
  ended = "s M  M  M  {"x".repeat(11)}"
  expect screen_after(ended + "u".repeat(17)).contains("Stairs 5")
  expect screen_after(ended + "u".repeat(18)).contains("Stairs 6")
  expect quits_after(ended + "u".repeat(18) + "q")
}

test "after any run of keys, a small terminal warns just when a full one would ask" (
  seed: u32,
  choices: [u8; 12],
  runs: u8,
) {
  var terminal = TestTerminal.new(seed)
  terminal.press(key_runs_for(choices.first_items(runs % 13)))

  var at_full_size = copy terminal
  at_full_size.press("q")
  would_ask = at_full_size.screen().contains(question)
  for size in [(79, 24), (80, 23), (40, 10), (30, 3), (200, 1)] {
    expect words_at(size, edit terminal)
      == if would_ask { too_small_with_warning } else { too_small }
  }

  terminal.press("q")
  expect terminal.has_quit()
}
