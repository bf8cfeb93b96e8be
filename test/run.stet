// Plays a whole game in the built program, PROGRAM, on a terminal of its own.
import exec
import net
import settings
import tasks
import extra/tui

// The keys that position a stair, and then each of the eleven rooms, in game 1.
const moves: List<Text> = [
  "sllllllj", "srhhkkkkkk", "rhhhjj", "llljjj", "hhhhkkkkk", "rllljjj", "llllljjj", "hhhkkkk",
  "llljj", "rhhhhhhhhkkk", "3rjjjj", "kkkkkk",
]

// Plays the program's output on `screen`, which is a terminal emulator, until that shows `text`.
fn wait_for(terminal: net.Conn, edit screen: tui.Pane, text: Str) {
  while not screen.frame(0).text().contains(text) {
    output = tasks.limit_waits(10s, () => terminal.next()) catch _ { none }
    _ = screen.push(output else panic("it didn't show {text}, but {screen.frame(0).text()}"))
  }
}

fn main() {
  program = settings.program("PROGRAM") else panic("PROGRAM isn't set")
  options = exec.Start {
    input: :terminal,
    output: :terminal,
    rows: 24,
    columns: 80,
    input_permit: exec.any_input(),
  }

  :started(child) = exec.start("{program} 1", options) else panic("it didn't start")
  terminal = Exec.stream(child, :input) else panic("it has no terminal")
  var screen = tui.Pane.new(80, 24, 0)
  wait_for(terminal, edit screen, "A giant has lost a boot")
  terminal.add("\r".bytes)
  wait_for(terminal, edit screen, "↑↑")
  for keys in moves { terminal.add("{keys}\r".bytes) }
  wait_for(terminal, edit screen, "Final score 190")

  // In the fullest boot that has a turn left, pick both kinds of thing and come back by Escape.
  // Then build a spare stair, and take it down with t.
  for (keys, text) in [
    ("um", "The Hoopers live here now."),
    ("\x1b", "The Inkles  want"),
    ("M", "╠══╣"),
    ("\x1b", "x away"),
    ("slllll\r", "Stairs 4"),
    ("t", "Stairs 5"),
    ("hhhhhs", "s stair"),
  ] {
    terminal.add(keys.bytes)
    wait_for(terminal, edit screen, text)
  }

  terminal.add("\r".bytes)
  wait_for(terminal, edit screen, "11 of 11 families housed, 13 of 16 wishes granted")
  wait_for(terminal, edit screen, "Final score 190")
  terminal.add("q".bytes)

  // Read to the end, since it can't end while the terminal's buffer is full.
  while tasks.limit_waits(10s, () => terminal.next()) is not none {}
  if not exec.wait_for_end(child) is :exited(0) { panic("it didn't end cleanly") }
}
