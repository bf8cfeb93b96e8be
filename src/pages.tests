import ./game { Game }
import ./screens { TestTerminal, key_line_after, over_cuff, screen_after, terminal_after }

test "the screen introduces the newcomers, and forecasts their home" {
  screen = screen_after("2")
  expect screen.contains("The Hoopers  want light and a short climb") and screen.contains("Loud!")
  expect screen.contains("[2]") and screen.contains("It fits: +13.") and screen.contains("Score 0")
  expect screen_after("").contains("> Hooper!    1✗    0    10✗")
}

test "every family's story fits on the screen" {
  turn = each(0..11)
  family = Game.new(1).arrivals[turn].family
  screen = screen_after("x".repeat(turn))
  expect screen.contains(family.story()) and screen.contains("Loud!") == family.is_loud
}

test "the Muslins' shapes aren't white, since the terminal may be" {
  terminal = terminal_after("xxxx")
  expect terminal.screen().contains("The Muslins  want")
  shapes = terminal.frame.runs()[5].filter(run => run.text.contains("██"))
  expect shapes.size == 1 and shapes[0].style.color != :numbered(254)
}

test "the screen counts the stairs, and lists who was sent away" {
  expect screen_after("s l ").contains("Stairs 4")
  expect screen_after("x").contains("Hooper!   sent away")
}

test "game 2 lists the families in the order that it has always dealt them" {
  listed = TestTerminal.new(2).screen().lines()[11..22]
  expected =
    "Hooper Cobble Tassel Aglet Darner Muslin Fleece Gusset Welt Inkle Bobbin".words().list()
  for turn, surname in expected { expect listed[turn].contains(surname) }
}

test "the key line has only the keys that work" {
  expect key_line_after("")
    == "←↓↑→  123  r turn  f find  s stair  Enter build  m pick  x away  u undo  ? help"
  moving = "←↓↑→  123  r turn  f find  m next  M previous  Esc back  ? help"
  expect key_line_after(" m") == "{moving}  Enter stay"
  expect key_line_after(" ml") == "{moving}  Enter move"
  expect key_line_after(" mk") == moving
  expect key_line_after("s m") == "m next  M previous  Esc back  ? help  Enter take down"
  expect key_line_after("{over_cuff} M") == "m next  M previous  Esc back  ? help"
}

test "the score follows the eleventh family, and Tab shows the boot again" {
  ended = " " + "x".repeat(10)
  expect screen_after(ended).contains("Final score 11")
  expect screen_after(ended + " xsr\r") == screen_after(ended)
  expect screen_after(ended + "\t").contains("↑↑")
  expect screen_after(ended + "\t\t") == screen_after(ended)
  expect screen_after(ended + "\tux") == screen_after(ended)
}
