// These tests run the real main on a fake terminal. Time is simulated, so waiting takes no time.
import sockets { FakeSignals }
import system { FakeEnv, FakeLog, FakeStdin, FakeStdout }
import unix { FakeTerminal }
import extra/tui

with Env = FakeEnv.new(),
  Log = FakeLog.new(),
  Signals = FakeSignals.new(),
  Stdin = FakeStdin { input: [], stays_open: true },
  Stdout, Console = FakeStdout.new(),
  Terminal = FakeTerminal.new()

// What the terminal showed just before the program left the full screen.
fn last_screen() -> Text {
  var pane = tui.Pane.new(80, 24, 0)
  _ = pane.push(Stdout.out.cut_bytes("\x1b[?1049l").0)
  pane.frame(0).text()
}

test "q quits, and the terminal is put back" {
  // If the q were lost, the program would rightly keep running.
  run_as_written()
  Stdin.after(1s, "\r")
  Stdin.after(2s, "q")
  expect main() == 0 and Terminal.mode is :normal
  expect Stdout.out.contains("↑↑")
}

test "the help explains the dot at every color depth, and is whole down to its key" {
  run_as_written()
  (name, value) = each(
    ("NO_COLOR", "1"),
    ("TERM", "xterm"),
    ("TERM", "xterm-256color"),
    ("COLORTERM", "truecolor"),
  )
  Env.vars[name] = value
  Stdin.after(1s, "q")
  expect main() == 0
  screen = last_screen()
  expect screen.lines()[22].ends_with("t tidy") and screen.lines()[23].trim() == "Enter play"
  expect screen.contains("Those who want light need 3, so build next to a golden square (·).")
}

test "Ctrl-C isn't a success" {
  run_as_written()
  Stdin.after(1s, "\x03")
  expect main() == 130
}

test "at the question, y is a success and Ctrl-C isn't, and both put the terminal back" {
  run_as_written()
  (answer, status) = each(("y", 0), ("\x03", 130))
  Env.arguments = ["1"]
  Stdin.after(1s, "\r q")
  Stdin.after(2s, answer)
  expect main() == status and Terminal.mode is :normal
  expect Stdout.out.contains("Leave this game?")
}

test "q is a success in a terminal that has shrunk, whose screen warns that it loses the game" {
  run_as_written()
  Env.arguments = ["1"]
  Stdin.after(1s, "\r ")
  Terminal.after(2s, 40, 10)
  Signals.after(2s, :winch)
  Stdin.after(3s, "q")
  expect main() == 0 and Terminal.mode is :normal
  expect last_screen().words().list().join(" ").ends_with("press q to quit and lose this game.")
}

test "SIGTERM doesn't wait for an answer to the question" {
  run_as_written()
  Stdin.after(1s, "\rxq")
  Signals.after(2s, :term)
  _ = main()
  expect Terminal.mode is :normal and Signals.exit_signal == :term
  expect Stdout.out.contains("Leave this game?")
}

test "the terminal is put back after SIGTERM" {
  run_as_written()  // If the signal were lost, the program would rightly keep running.
  Signals.after(1s, :term)
  _ = main()
  expect Terminal.mode is :normal and Signals.exit_signal == :term
}

test "the program says that it can't start if there's no terminal" {
  Terminal.attached = false
  expect main() == 1 and Log.lines.any(line => line.contains("can't use the terminal"))
}

test "the last game ends on its verdict, and n then starts game 0 without the help" {
  run_as_written()
  (keys, texts) = each(
    (
      "",
      [
        "0 of 11 families housed, 0 of 16 wishes granted",
        "Word has got around. Perhaps the giant should have his boot back.",
      ],
    ),
    ("n", ["Game 0", "The Muslins  want"]),
  )
  Env.arguments = ["4294967295"]
  Stdin.after(1s, "\r{"x".repeat(11)}{keys}")
  Stdin.after(2s, "q")
  expect main() == 0
  for text in texts { expect last_screen().contains(text) }
}

test "a game number that's no integer, or is too large, is refused before the game starts" {
  (number, complaint) = each(
    ("x", "boot: GAME has to be an integer (see --help)"),
    ("4294967296", "boot: GAME must be from 0 to 4294967295 (see --help)"),
  )
  Env.arguments = ["{number}"]
  expect main() == 2 and Log.lines == ["{complaint}"] and Stdout.out.is_empty()
}
