// Picking with m and M, moving a home and taking down a stair, played by their keys.
import ./screens { message_after, missing_after, over_cuff, screen_after }

// The picture of the boot's top four rows.
fn leg_after(keys: Str) -> List<List<Char>> {
  screen_after(keys).lines()[2..10].map(line => copy line.char_list()[..28])
}

test "m and M do nothing with nothing to pick, or once the game is over" {
  keys = each("", "x", "s {"x".repeat(11)}", "s {"x".repeat(11)}\t")
  key = each("m", "M")
  expect screen_after(keys + key) == screen_after(keys)
  expect screen_after("{keys}{key}u") == screen_after("{keys}u")
}

test "every way back to the newcomers leaves the screen as it was, and nothing more to undo" {
  back = each("m3rksx\x1b", "m3rksxu", "m3rksxm", "m3rksxM", "m\r", "m ", "mlrrrrh\r")
  expect screen_after(" 2rll{back}") == screen_after(" 2rll")
  expect screen_after(" 2rll{back}u").contains("The Hoopers  want")
}

test "the Hoopers move to the toe, and u brings their old home back" {
  expect missing_after(" m", ["The Hoopers  want", "> Hooper!", "[1]", "Removals 3"]) == []
  expect message_after(" m") == "The Hoopers live here now."

  moving = " mllllllll"
  expect message_after(moving) == "It fits: +10. The Hoopers would get light. (And 1 more.)"
  expect missing_after(moving, ["> Hooper!    3✓    0     2✓", "Score 11", "Removals 3"]) == []
  expect screen_after(moving).lines()[19].starts_with("▒▒        ")

  expect missing_after("{moving} ", ["Score 21", "Removals 2", "The Welts  want"]) == []
  expect screen_after("{moving} ").lines()[18].starts_with("▒▒│><╰─><╮")
  expect screen_after("{moving} u") == screen_after(" ")
}

test "a home can overlap its old place and change its shape, which the final sheet counts" {
  expect message_after(" ml") == "It fits." and message_after(" ml3") == "It fits: +4."
  ended = " ml3 {"x".repeat(10)}"
  expect missing_after(ended, ["5 squares", "Final score 15"]) == []
  expect screen_after("{ended}m") == screen_after(ended)
}

test "a home can't move while a neighbor needs its roof" {
  housed = "rlkkkkk hkk "
  stuck = "{housed}mjjjjj"
  expect message_after(stuck) == "That would shut the Welts in."
  expect screen_after(stuck).contains("Score 32")
    and screen_after("{stuck} ") == screen_after(stuck)
  expect leg_after(stuck) == leg_after("{housed}jjjjjjjlllllllllll")

  welts = "{stuck}mjjjjjjj"
  expect message_after(welts).starts_with("It fits: -5.")
  expect screen_after("{welts} ").contains("Score 27")
  expect missing_after("{welts} mkk ", ["Score 32", "Removals 1"]) == []
}

test "a home that's held beside the path on its old roof isn't told to find a path" {
  beside_roof = "rlkkkkk mkkh"
  expect message_after(beside_roof)
    == "They'd have no way out. That path is on their old roof, which would be gone."
  expect screen_after("{beside_roof}\r") == screen_after(beside_roof)
  expect message_after("rlkkkkk mjjjh")
    == "They'd have no way out. A side wall needs a path, a lace or a stair beside it."
}

test "after three removals only stairs can be picked, until one is undone" {
  spent = " ml ml ml "
  expect missing_after(spent, ["Removals 0", "7✗"]) == []
  expect screen_after("{spent}m") == screen_after(spent)
  expect message_after("{spent}s m") == "Take this stair down."
  undone = "{spent}s m\x1buu"
  expect missing_after(undone, ["Removals 1", "8✗"]) == []
  expect message_after("{undone}m") == "The Hoopers live here now."
}

test "taking a stair down gives the Muslins their quiet, and u puts it back" {
  housed = "xxxx sllj hk "
  expect missing_after(housed, ["Score 11", "Stairs 4"]) == []
  expect message_after("{housed}M") == "Take this stair down: +5. The Muslins would get quiet."
  expect missing_after("{housed}M", ["Score 11", "Stairs 4", "    1✓"]) == []
  expect screen_after("{housed}M").lines()[19].contains("╠══╣")
  expect missing_after("{housed}M ", ["Score 16", "Stairs 5", "> Aglet"]) == []
  expect screen_after("{housed}M u") == screen_after(housed)
}

test "a stair that's taken down can be built again" {
  used_up = "s l l l l l "
  expect screen_after(used_up).contains("Stairs 0")
  expect missing_after("{used_up}m ", ["Stairs 1", "▒▒    ╟──╢╟──╢╟──╢╟──╢"]) == []
  expect screen_after("{used_up}m l ").contains("Stairs 0")
  expect screen_after("{used_up}m l m" + each("?\r", "qz", "?\x1b", "q\x1b", "?mMu?"))
    == screen_after("{used_up}m l m")
}

test "a picked stair doesn't come down if the Hoopers need it to get out" {
  keys = "{over_cuff} m" + "m".repeat(each(1..=5))
  expect message_after(keys) == "That would shut the Hoopers in."
  expect screen_after("{keys} ") == screen_after(keys)
  expect screen_after("{over_cuff} mm").lines()[10].contains("╠══╣")
  expect screen_after("{over_cuff} mmmmmmm") == screen_after("{over_cuff} ")
}

test "no key moves a picked stair, or builds or sends away behind it" {
  keys = each("h", "j", "k", "l", "\x1b[A", "1", "2", "3", "r", "f", "s", "x")
  expect screen_after("sl sm{keys}") == screen_after("sl sm")
  expect screen_after("sl sm{keys}" + each("\x1b", "u", "m", "M")) == screen_after("sl s")
}
