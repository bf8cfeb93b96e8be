// Taking down the spare stairs with t, played by its keys.
import ./screens { message_after, missing_after, over_cuff, quits_after, screen_after }

// The Hoopers' shortest way out crosses the top of a stair, and they have a longer one without it.
const over_stair = "sllkkkk 3rhk "

test "t takes down every stair while nobody is housed, and adds no step if there are none" {
  expect screen_after("t") == screen_after("") and quits_after("tq")

  three = "s l l "
  expect screen_after(three).contains("Stairs 3")
  expect missing_after("{three}t", ["Stairs 6", "> Hooper!"]) == []
  expect message_after("{three}t") == "A stair fits here."
  expect screen_after("{three}tu") == screen_after(three)
}

test "t takes the stair from the Muslins' roof, and leaves the one at their door" {
  housed = "xxxx sllj hk "
  expect missing_after(housed, ["Score 11", "Stairs 4"]) == []
  expect missing_after("{housed}t", ["Score 16", "Stairs 5", "Removals 3", "> Aglet"]) == []

  // A stair is still held over their roof, so the list forecasts it until it's moved or put away.
  expect message_after("{housed}t") == "A stair fits here: -5. The Muslins would lose their quiet."
  expect screen_after("{housed}t").contains("Muslin     1     2✗   10")
  expect screen_after("{housed}t" + each("s", "k")).contains("Muslin     1     1✓   10")

  expect screen_after("{housed}t") == screen_after("{housed}MM ")
  expect screen_after("{housed}tt") == screen_after("{housed}t")
  expect screen_after("{housed}ttu") == screen_after(housed)
}

test "t leaves the five stairs that the Hoopers climb, and takes a sixth in the corner" {
  expect missing_after("{over_cuff} ", ["16✗", "Stairs 1"]) == []
  expect screen_after("{over_cuff} t") == screen_after("{over_cuff} ")
  expect screen_after("{over_cuff} shhh ").contains("Stairs 0")
  expect screen_after("{over_cuff} shhh t") == screen_after("{over_cuff} shhh")
}

test "t leaves a stair that's on either of two equally short ways" {
  tied = "{over_cuff} sljjjjjjjj "
  expect missing_after(tied, ["16✗", "Stairs 0"]) == []
  expect screen_after("{tied}t") == screen_after(tied)
}

test "t takes the stairs that a moved home left behind, and u leaves it moved" {
  moved = "{over_cuff} mrrjjjjjjjlllll "
  expect missing_after(moved, ["Stairs 1", "Score 21", "Removals 2"]) == []
  expect missing_after("{moved}t", ["Stairs 6", "Score 21", "Removals 2"]) == []
  expect screen_after("{moved}tu") == screen_after(moved)
}

test "t takes the stairs of a longer way out" {
  both_ways = "rlkkkkk slljj j j j j "
  expect missing_after(both_ways, ["Hooper!    2✗    0     3✓", "Stairs 1"]) == []
  expect missing_after("{both_ways}t", ["Hooper!    2✗    0     3✓", "Stairs 6"]) == []
}

test "t takes the stairs that a room would need, if that room is only held" {
  expect screen_after("{over_cuff}t").contains("Stairs 6")
  expect message_after("{over_cuff}t").contains("no way out")
}

test "t leaves a stair whose top is the Hoopers' only way out, and takes the others" {
  ledge = "sllkkkk 1hhk "
  expect missing_after(ledge, ["Stairs 5", "> Welt"]) == []
  expect screen_after("{ledge}t") == screen_after(ledge)
  expect screen_after("{ledge}tu") == screen_after("{ledge}u")
  expect screen_after("{ledge}sjjjj t") == screen_after("{ledge}sjjjj")
}

test "t leaves a stair whose top gives the Hoopers their short climb" {
  expect missing_after("{over_stair}t", ["Stairs 5", "Score 20", "4✓"]) == []
  expect screen_after("{over_stair}t") == screen_after(over_stair)
  expect missing_after("{over_stair}tu", ["Stairs 5", "Score 0", "> Hooper!"]) == []
}

test "with a stair on each side of the Hoopers, t takes just the one that they don't use" {
  both_sides = "{over_stair}sh "
  expect screen_after(both_sides).contains("Stairs 4")
  expect missing_after("{both_sides}t", ["Stairs 5", "Score 20", "4✓"]) == []
  expect screen_after("{both_sides}t") == screen_after("{over_stair}sh")
  expect screen_after("{both_sides}tu") == screen_after(both_sides)
}

test "t leaves four stairs that equally short ways use between them, however often it's pressed" {
  tied = "slllkkk lk jj lk 3rl "
  expect missing_after(tied, ["Stairs 2", "Score 20", "7✗"]) == []
  expect screen_after(tied + each("t", "tt", "ttt")) == screen_after(tied)
}

test "t takes a stair that's only under a lace or another stair" {
  under_lace = "rlkkkk sllj "
  expect screen_after(under_lace).contains("Stairs 5")
  expect missing_after("{under_lace}t", ["Stairs 6", "Score 16", "4✓"]) == []

  stacked = "{over_stair}sl "
  expect screen_after(stacked).contains("Stairs 4")
  expect missing_after("{stacked}t", ["Stairs 5", "Score 20", "4✓"]) == []
  expect screen_after("{stacked}t") == screen_after("{stacked}M ")
}

test "t does nothing while picking, in the help or at the question, and keeps what's held" {
  holding = " skkk 2rll"
  expect screen_after("{holding}mt") == screen_after("{holding}m")
  expect screen_after("{holding}Mt") == screen_after("{holding}M")

  back = "{holding}mt\x1b?t\rqt"
  expect screen_after(back) == screen_after(holding) and screen_after(back).contains("Stairs 5")
  expect screen_after("{back}t") == screen_after(" skkk2rll")
}

test "t does nothing once the game is over" {
  ended = "s {"x".repeat(11)}" + each("", "\t")
  expect screen_after(ended).contains("Stairs 5")
  expect screen_after("{ended}t") == screen_after(ended)
  expect screen_after("{ended}tu") == screen_after("{ended}u")
}
