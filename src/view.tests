import ./screens { TestTerminal, key_runs_for, question, terminal_after }

const too_small = "This boot is a size 80 by 24. Enlarge the terminal, or press q to quit."

const too_small_with_warning =
  "This boot is a size 80 by 24. Enlarge the terminal, or press q to quit and lose this game."

// Resizes the terminal, and returns what it then shows as one line.
fn words_at(size: (Int, Int), edit terminal: TestTerminal) -> Text {
  terminal.resize(size)
  terminal.screen().words().list().join(" ")
}

test "a large terminal has the game in the middle" {
  screen = TestTerminal.new(size: (100, 30)).screen()
  expect screen.lines()[3].starts_with(" ".repeat(11) + "Eleven")
}

test "a terminal that's too small pauses the game, and can still quit" {
  var terminal = TestTerminal.new(size: each((79, 24), (80, 23), (30, 5)))
  terminal.press(" ")
  expect terminal.screen().contains("80") and terminal.app == App.new(1)
  terminal.press("q")
  expect terminal.has_quit()
}

test "the question on leaving waits while the terminal is too small" {
  var terminal = terminal_after(" q")
  asking = terminal.screen()
  terminal.resize((79, 24))
  terminal.press(each("", "y", "x"))
  expect terminal.screen().contains("Enlarge") and not terminal.has_quit()
  terminal.resize((80, 24))
  expect terminal.screen() == asking
}

test "q quits at once while the terminal is too small, even with a game to lose" {
  var terminal = terminal_after(each(" ", " q"))
  terminal.resize((80, 23))
  terminal.press("q")
  expect terminal.has_quit()
}

test "a terminal that's too small warns that q would lose the game, once there's one to lose" {
  var terminal = TestTerminal.new()
  expect words_at((79, 24), edit terminal) == too_small
  terminal.resize((80, 24))
  terminal.press(each(" ", " ?", " m", " q"))
  expect words_at((79, 24), edit terminal) == too_small_with_warning
  expect words_at((40, 10), edit terminal) == too_small_with_warning
  terminal.press("q")
  expect terminal.has_quit()
}

test "a terminal that's too small doesn't warn of losing a game that's over" {
  var terminal = terminal_after(" {"x".repeat(10)}")
  expect terminal.screen().contains("Final score")
  expect words_at((79, 24), edit terminal) == too_small
}

test "after any run of keys, a small terminal warns just when a full one would ask" (
  seed: u32,
  choices: [u8; 12],
  runs: u8,
) {
  var terminal = TestTerminal.new(seed)
  terminal.press(key_runs_for(choices.first_items(runs % 13)))

  var at_full_size = copy terminal
  at_full_size.press("q")
  would_ask = at_full_size.screen().contains(question)
  for size in [(79, 24), (80, 23), (40, 10), (30, 3), (200, 1)] {
    expect words_at(size, edit terminal)
      == if would_ask { too_small_with_warning } else { too_small }
  }

  terminal.press("q")
  expect terminal.has_quit()
}
