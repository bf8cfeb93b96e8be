// Quitting with q, and the question that it asks first.
import extra/tui { Key }
import ./game { Game }
import ./screens { TestTerminal, key_runs_for, over_cuff, question, quits_after, screen_after }

test "q asks on the bottom line after a room, a stair or a sending away, and y leaves" {
  keys = each(" ", "s ", "x", " ?", "xxxxxxxxxxxu", " ml", "s m", "s m ")
  (before, asking) = (screen_after(keys), screen_after("{keys}q"))
  expect asking.lines()[..23] == before.lines()[..23] and asking.lines()[23] == question
  expect not quits_after("{keys}q") and quits_after("{keys}qy")
}

test "q quits at once if there's no move to undo, or the game is over" {
  ended = "{over_cuff} {"x".repeat(10)}"
  expect quits_after(each("", " u", "?", "2rl", "k ") + "q")
  expect quits_after(ended + each("", "\t", "?", "n") + "q")
}

test "at the question on leaving, any key but y only takes the question away" {
  key = each(
    "x",
    "q",
    "u",
    "\r",
    "z",
    "\x1b[C",
    " ",
    "\x1b",
    "?",
    "Y",
    "\t",
    "\x1b[Z",
    "\x7f",
    "\x19",
    "\x1a",
    "\x0c",
    "\x1bOP",
    "é",
  )
  expect screen_after(" 2rq{key}") == screen_after(" 2r") and not quits_after(" 2rq{key}")
}

test "y doesn't quit unless q has asked, or when it's pasted" {
  keys = each("", " ", " ?", " qq")
  expect screen_after("{keys}y") == screen_after(keys) and not quits_after("{keys}y")
  pasted = " q\x1b[200~y\x1b[201~"
  expect screen_after(pasted) == screen_after(" q") and not quits_after(pasted)
}

test "the help stays open when the question on leaving is taken away" {
  expect screen_after(" ?q\r") == screen_after(" ?")
  expect screen_after(" ?q\r\r").contains("Score 11")
}

test "after any run of keys, q loses no unfinished game, and staying changes nothing" (
  seed: u32,
  choices: [u8; 12],
  key: Key,
  mods: tui.Mods,
) {
  var terminal = TestTerminal.new(seed)
  terminal.press(key_runs_for(choices))
  before = copy terminal
  terminal.press("q")

  // A stair that was built and taken down leaves a new game's boot, but two moves to undo.
  var undone = copy before.app
  undone.undo()
  is_untouched = [before.app.game, undone.game].all(game => game == Game.new(game.seed))
  expect terminal.has_quit() == (before.app.game.is_over() or is_untouched)
  if terminal.has_quit() { return }
  expect terminal.screen().lines()[23] == question
  expect terminal.frame.runs()[..23] == before.frame.runs()[..23]

  terminal.press_key(key, mods)
  expect terminal.has_quit() == ((key, mods) is (:char('y'), :plain) | (:char('c'), :ctrl))
  if not terminal.has_quit() {
    expect terminal.app == before.app and terminal.screen() == before.screen()
  }
}
