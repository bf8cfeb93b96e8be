import extra/term_ui as ui
import ./screens { message_after, over_cuff, screen_after, terminal_after }

// The two rows of the screen that show a square.
fn art_after(keys: Str, column: Int, row: Int) -> List<Text> {
  screen_after(keys)
    .lines()[2 + 2 * row..][..2]
    .map(line => line.char_list()[2 + 4 * column..][..4].map(glyph => "{glyph}").join(""))
}

test "the boot has eyelets, laces and two ways out" {
  screen = screen_after("")
  expect screen.count("▗▀▀▖") == 4 and screen.contains("\u{2572}\u{2571}")
  expect screen.contains("↑↑") and screen.contains("→")
}

test "the held room shows its way out, or that it's refused" {
  expect screen_after("").contains("▁••▁▁••▁") and not screen_after("").contains("><")
  expect screen_after("k").count("><") == 3 and not screen_after("k").contains("••")
}

test "the held room stands out without color" {
  held = ui.highlighted_text(terminal_after(" f").frame)
  expect held.contains("Welt") and not held.contains("Hooper")
}

test "a stair that's held over the newcomers' card can still be seen" {
  expect screen_after("skkkkkkkklllllllll").contains("╭><╮")
}

test "a stair doesn't hide an eyelet, or the hole in the toe" {
  expect screen_after("slllllkkkkkk h").contains("╟()╢")
  expect screen_after("sjlllllllllll h").contains("╟──→")
}

test "an eyelet shows through a held stair that fits, but not through a refused one" {
  over_eyelet = "skkllllll"
  expect art_after(over_eyelet, 6, 5) == ["╠()╣", "╠══╣"]
  expect message_after(over_eyelet) == "A stair fits here."
  expect art_after("{over_eyelet}h", 5, 5) == ["╠══╣", "╠══╣"]
  expect art_after("{over_eyelet}h", 6, 5) == ["▗▀▀▖", "▝▄▄▘"]
  expect art_after("{over_eyelet} ", 6, 5) == ["╭><╮", "╰──╯"]
}

test "an eyelet and the hole in the toe show through a picked stair" {
  expect screen_after("slllllkkkkkk m").contains("╠()╣")
  expect screen_after("sjlllllllllll m").contains("╠══→")
}

test "the cuff has no arrows under a room that's allowed or built, until that's undone" {
  (held, built) = (screen_after(over_cuff), screen_after("{over_cuff} "))
  expect held.contains("It fits: +16.") and built.contains("Score 16")
  expect held.count("↑↑") == 0 and built.count("↑↑") == 0
  expect screen_after("{over_cuff} ujjjjjjjjhhh").contains("↑↑")
}

test "the cuff keeps its arrows under a room that's refused" {
  screen = screen_after("kkkkkkkklll")
  expect screen.contains("no way out") and screen.contains("↑↑")
}

test "the toe keeps its arrow under a held stair, or a room that's refused" {
  (stair, room) = (screen_after("sjlllllllllll"), screen_after("rrrllllllllll"))
  expect stair.contains("A stair fits here") and room.contains("no way out")
  expect stair.contains("╠══→") and room.contains("──→")
}

test "the finished boot only points to the exit that's open" {
  screen = screen_after("{over_cuff} {"x".repeat(10)}\t")
  expect screen.count("↑↑") == 0 and screen.count("→") == 1
}
