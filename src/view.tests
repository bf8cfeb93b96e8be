import ./game { Game }
import ./screens {
  TestTerminal, key_line_after, key_run, key_runs_for, message_after, missing_after, over_cuff,
  question, quits_after, screen_after, terminal_after, until_crowded,
}

test "the boot has eyelets, laces and two ways out" {
  screen = screen_after("")
  expect screen.count("▗▀▀▖") == 4 and screen.contains("\u{2572}\u{2571}")
  expect screen.contains("↑↑") and screen.contains("→")
}

test "the held room shows its way out, or that it's refused" {
  expect screen_after("").contains("▁••▁▁••▁") and not screen_after("").contains("><")
  expect screen_after("k").count("><") == 3 and not screen_after("k").contains("••")
}

test "a stair that's held over the newcomers' card can still be seen" {
  expect screen_after("skkkkkkkklllllllll").contains("╭><╮")
}

test "the arrows and Enter do the same as the letters and Space" {
  expect screen_after("\x1b[A\x1b[C\x1b[C\x1b[B\x1b[D\r") == screen_after("klljh ")
  expect screen_after("klljh ") != screen_after(" ")
}

test "s picks up a stair, and u takes it back" {
  expect screen_after("s ").contains("s room") and screen_after("s s").contains("s stair")
  expect screen_after("s k").contains("╟──╢") and not screen_after("s ku").contains("╟──╢")
}

test "a stair doesn't hide an eyelet, or the hole in the toe" {
  expect screen_after("slllllkkkkkk h").contains("╟()╢")
  expect screen_after("sjlllllllllll h").contains("╟──→")
}

// The two rows of the screen that show a square.
fn art_after(keys: Str, column: Int, row: Int) -> List<Text> {
  screen_after(keys)
    .lines()[2 + 2 * row..][..2]
    .map(line => line.char_list()[2 + 4 * column..][..4].map(glyph => "{glyph}").join(""))
}

test "an eyelet shows through a held stair that fits, but not through a refused one" {
  over_eyelet = "skkllllll"
  expect art_after(over_eyelet, 6, 5) == ["╠()╣", "╠══╣"]
  expect message_after(over_eyelet) == "A stair fits here."
  expect art_after("{over_eyelet}h", 5, 5) == ["╠══╣", "╠══╣"]
  expect art_after("{over_eyelet}h", 6, 5) == ["▗▀▀▖", "▝▄▄▘"]
  expect art_after("{over_eyelet} ", 6, 5) == ["╭><╮", "╰──╯"]
}

test "the cuff has no arrows under a room that's allowed or built, until that's undone" {
  (held, built) = (screen_after(over_cuff), screen_after("{over_cuff} "))
  expect held.contains("It fits: +16.") and built.contains("Score 16")
  expect held.count("↑↑") == 0 and built.count("↑↑") == 0
  expect screen_after("{over_cuff} ujjjjjjjjhhh").contains("↑↑")
}

test "the cuff keeps its arrows under a room that's refused" {
  screen = screen_after("kkkkkkkklll")
  expect screen.contains("no way out") and screen.contains("↑↑")
}

test "the toe keeps its arrow under a held stair, or a room that's refused" {
  (stair, room) = (screen_after("sjlllllllllll"), screen_after("rrrllllllllll"))
  expect stair.contains("A stair fits here") and room.contains("no way out")
  expect stair.contains("╠══→") and room.contains("──→")
}

test "the finished boot only points to the exit that's open" {
  screen = screen_after("{over_cuff} {"x".repeat(10)}\t")
  expect screen.count("↑↑") == 0 and screen.count("→") == 1
}

test "the screen introduces the newcomers, and forecasts their home" {
  screen = screen_after("2")
  expect screen.contains("The Hoopers  want light and a short climb") and screen.contains("Loud!")
  expect screen.contains("[2]") and screen.contains("It fits: +13.") and screen.contains("Score 0")
  expect screen_after("").contains("> Hooper!    1✗    0    10✗")
}

test "the screen says why a room is refused" {
  expect screen_after(" ").contains("The Hoopers already live there.")
  expect screen_after(" jlll").contains("That would shut the Hoopers in.")
}

test "a room that's refused for two reasons is told the one on its first square" {
  expect message_after(" sk s") == "There's a stair in the way."
  expect message_after(" sllj sh") == "The Hoopers already live there."
}

test "a seventh stair is told that there are none left, even outside the boot" {
  expect message_after("s l l l l l kkkkkkkkllllll")
    == "There are no stairs left. Press s to go back to the room."
}

test "a room that's beside a lace isn't told that it needs one" {
  // The lower lace stops short of the sole, so it leads nowhere.
  screen = screen_after("lllllkk")
  expect screen.contains("no way out") and not screen.contains("needs a path, a lace")
}

test "the screen counts the stairs, and lists who was sent away" {
  expect screen_after("s l ").contains("Stairs 4")
  expect screen_after("x").contains("Hooper!   sent away")
}

test "every family's story fits on the screen" {
  turn = each(0..11)
  family = Game.new(1).arrivals[turn].family
  screen = screen_after("x".repeat(turn))
  expect screen.contains(family.story()) and screen.contains("Loud!") == family.is_loud
}

test "the score follows the eleventh family, and Tab shows the boot again" {
  ended = " " + "x".repeat(10)
  expect screen_after(ended).contains("Final score 11")
  expect screen_after(ended + " xsr\r") == screen_after(ended)
  expect screen_after(ended + "\t").contains("↑↑")
  expect screen_after(ended + "\t\t") == screen_after(ended)
  expect screen_after(ended + "\tux") == screen_after(ended)
}

test "n starts the next game, but only once this one is over" {
  expect screen_after(" n") == screen_after(" ")
  expect screen_after("x".repeat(11) + "nu").contains("Game 2")
}

test "f goes through the boot in reading order" {
  for presses, climb in [9, 8, 7, 6, 5, 4] {
    hoopers = screen_after("f".repeat(presses + 1)).lines()[11]
    expect hoopers.contains("> Hooper!")
      and hoopers.trim_suffix("✓").trim_suffix("✗").ends_with(" {climb}")
  }

  expect message_after("ffffff") == "It fits: +21."
}

test "f puts down a held stair, and r doesn't turn the room behind one" {
  expect screen_after("sf") == screen_after("f")
  expect screen_after("srs") == screen_after("")
}

test "u keeps what's held within a turn, and offers an earlier family's shapes afresh" {
  built = "2r sk "
  expect missing_after(built, ["Score 13", "Stairs 5"]) == []
  expect missing_after("{built}u", ["Stairs 6", "s room"]) == []
  expect message_after("{built}u") == "A stair fits here."
  expect missing_after("{built}uu", ["Score 0", "The Hoopers  want", "[1]", "s stair"]) == []
  expect shapes_after("{built}uu") == shapes_after("") and shapes_after("2r1") != shapes_after("")
}

// The three shapes on the card.
fn shapes_after(keys: Str) -> List<List<Char>> {
  screen_after(keys).lines()[5..9].map(line => copy line.pad_end(80).char_list()[33..])
}

test "the help opens over the finished boot, where Tab, n and u do nothing" {
  admiring = " {"x".repeat(10)}\t"
  expect missing_after(admiring, ["↑↑", "Score 11", "Tab see the score"]) == []
  keys = each("", "\t", "n", "u", "\tnu")
  expect screen_after("{admiring}?{keys}") == screen_after("?")
  expect screen_after("{admiring}?{keys}\r") == screen_after(admiring)
}

test "game 2 lists the families in the order that it has always dealt them" {
  listed = TestTerminal.new(2).screen().lines()[11..22]
  expected =
    "Hooper Cobble Tassel Aglet Darner Muslin Fleece Gusset Welt Inkle Bobbin".words().list()
  for turn, surname in expected { expect listed[turn].contains(surname) }
}

test "f says when a shape fits nowhere, until something changes" {
  expect screen_after(until_crowded).contains("fits nowhere")
  expect not screen_after(until_crowded + each("1", "s", "x", "u")).contains("fits nowhere")
}

test "f doesn't suggest a stair when there are none left" {
  screen = screen_after("skkkkkkkk l l ll l j {until_crowded}")
  expect screen.contains("Stairs 0") and screen.contains("fits nowhere")
  expect not screen.contains("add a stair")
}

test "fits nowhere suggests m only when there's something to pick" {
  expect message_after(until_crowded)
    == "This shape fits nowhere. Try another, add a stair, m to pick or x to send away."
  expect message_after(" ml ml ml {until_crowded}")
    == "This shape fits nowhere. Try another, add a stair, or send them away with x."
}

test "the newcomers' fits nowhere waits while something is picked, and goes with a change" {
  crowded = "skkkkkkkk {until_crowded}"
  expect message_after(crowded).contains("fits nowhere")
  expect not message_after(crowded + each("m", "M", "M ")).contains("fits nowhere")
  expect screen_after(crowded + each("mu", "Mu", "m ")) == screen_after(crowded)
}

test "? shows the rules, and no key builds behind them" {
  screen = screen_after("?")
  expect screen.contains("Nobody jumps.") and screen.contains("send them away")
  expect screen_after("?xlu" + each("?", " ", "\r")) == screen_after("")
}

test "the help explains t, and leaves the bottom line to its key" {
  spare = [
    "t every spare stair: one that no shortest way out passes through",
    "or stands on top of.",
  ]
  expect missing_after("?", spare) == [] and screen_after("?").contains("t tidy")
  expect key_line_after("?") == "Enter play"
}

test "the rules on the screen have the README's numbers" {
  expect screen_after("?").contains(
    each(
      "your 6 stairs",
      "your 3 removals",
      "an exit has 5",
      "an open one has 4",
      "down to 1",
      "want light need 3",
      "a home adds 1",
      "adds 2. Those who want quiet can bear 1.",
      "A short one is 4 or less.",
      "5 a home, 2 a square, and 5 for each wish",
    )
  )
}

test "a terminal that's too small pauses the game, and can still quit" {
  var terminal = TestTerminal.new(size: each((79, 24), (80, 23), (30, 5)))
  terminal.press(" ")
  expect terminal.screen().contains("80") and terminal.app == App.new(1)
  terminal.press("q")
  expect terminal.has_quit()
}

test "the question waits while the terminal is too small" {
  var terminal = terminal_after(" q")
  asking = terminal.screen()
  terminal.resize((79, 24))
  terminal.press(each("", "y", "x"))
  expect terminal.screen().contains("Enlarge") and not terminal.has_quit()
  terminal.resize((80, 24))
  expect terminal.screen() == asking
}

test "q quits at once while the terminal is too small, even with a game to lose" {
  var terminal = terminal_after(each(" ", " q"))
  terminal.resize((80, 23))
  terminal.press("q")
  expect terminal.has_quit()
}

// Resizes the terminal, and returns what it then shows as one line.
fn words_at(size: (Int, Int), edit terminal: TestTerminal) -> Text {
  terminal.resize(size)
  terminal.screen().words().list().join(" ")
}

const too_small = "This boot is a size 80 by 24. Enlarge the terminal, or press q to quit."

const too_small_with_warning =
  "This boot is a size 80 by 24. Enlarge the terminal, or press q to quit and lose this game."

test "a terminal that's too small warns that q would lose the game, once there's one to lose" {
  var terminal = TestTerminal.new()
  expect words_at((79, 24), edit terminal) == too_small
  terminal.resize((80, 24))
  terminal.press(each(" ", " ?", " m", " q"))
  expect words_at((79, 24), edit terminal) == too_small_with_warning
  expect words_at((40, 10), edit terminal) == too_small_with_warning
  terminal.press("q")
  expect terminal.has_quit()
}

test "it doesn't warn once the game is over" {
  var terminal = terminal_after(" {"x".repeat(10)}")
  expect terminal.screen().contains("Final score")
  expect words_at((79, 24), edit terminal) == too_small
}

test "a large terminal has the game in the middle" {
  screen = TestTerminal.new(size: (100, 30)).screen()
  expect screen.lines()[3].starts_with(" ".repeat(11) + "Eleven")
}

test "the held room stands out without color" {
  held = ui.highlighted_text(terminal_after(" f").frame)
  expect held.contains("Welt") and not held.contains("Hooper")
}

test "the Muslins' shapes aren't white, since the terminal may be" {
  terminal = terminal_after("xxxx")
  expect terminal.screen().contains("The Muslins  want")
  shapes = terminal.frame.runs()[5].filter(run => run.text.contains("██"))
  expect shapes.size == 1 and shapes[0].style.color != :numbered(254)
}

test "an eyelet and the hole in the toe show through a picked stair" {
  expect screen_after("slllllkkkkkk m").contains("╠()╣")
  expect screen_after("sjlllllllllll m").contains("╠══→")
}

test "fits nowhere goes when t takes something down, and not otherwise" {
  expect message_after("{until_crowded}t").contains("fits nowhere")
  expect message_after("skkkkkkkk {until_crowded}").contains("fits nowhere")
  expect not message_after("skkkkkkkk {until_crowded}t").contains("fits nowhere")
}

test "the key line has only the keys that work" {
  expect key_line_after("")
    == "←↓↑→  123  r turn  f find  s stair  Enter build  m pick  x away  u undo  ? help"
  moving = "←↓↑→  123  r turn  f find  m next  M previous  Esc back  ? help"
  expect key_line_after(" m") == "{moving}  Enter stay"
  expect key_line_after(" ml") == "{moving}  Enter move"
  expect key_line_after(" mk") == moving
  expect key_line_after("s m") == "m next  M previous  Esc back  ? help  Enter take down"
  expect key_line_after("{over_cuff} M") == "m next  M previous  Esc back  ? help"
}

test "no run of keys breaks the game, and undo leads all the way back" (
  seed: u32,
  choices: [u8; 12],
) {
  var terminal = TestTerminal.new(seed)
  for choice in choices {
    terminal.press(key_run(choice))
    expect terminal.screen().contains("Eleven Families")
  }

  // Besides the eleven turns, each run of keys makes one move at most.
  edit app = terminal.app
  for _ in 0..11 + choices.size { app.undo() }
  expect app.game == Game.new(app.game.seed)
}

test "undo leads all the way back from a game with more moves than turns and stairs" {
  // A stair is built four times and taken down three, so with the turns there are 18 moves.
  ended = "s M  M  M  {"x".repeat(11)}"
  expect screen_after(ended + "u".repeat(17)).contains("Stairs 5")
  expect screen_after(ended + "u".repeat(18)).contains("Stairs 6")
  expect quits_after(ended + "u".repeat(18) + "q")
}

test "after any run of keys, a small terminal warns just when a full one would ask" (
  seed: u32,
  choices: [u8; 12],
  runs: u8,
) {
  var terminal = TestTerminal.new(seed)
  terminal.press(key_runs_for(choices.first_items(runs % 13)))

  var at_full_size = copy terminal
  at_full_size.press("q")
  would_ask = at_full_size.screen().contains(question)
  for size in [(79, 24), (80, 23), (40, 10), (30, 3), (200, 1)] {
    expect words_at(size, edit terminal)
      == if would_ask { too_small_with_warning } else { too_small }
  }

  terminal.press("q")
  expect terminal.has_quit()
}
