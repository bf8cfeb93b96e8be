// The final score: what each household got, and what it missed.
import extra/tui { Frame }
import ./comfort { Household }
import ./family { Wish }
import ./game { Game }
import ./panels { bad, bold, faint, good, plain }
import ./room_picture

const name_left = 3
const got_left = 17
const missed_left = 47
const points_left = 73
const first_row = 3

pub fn draw(edit frame: Frame, game: Game) {
  for (x, heading) in [
    (name_left + 1, "Family"),
    (got_left, "Got"),
    (missed_left, "Missed"),
    (points_left, "Points"),
  ] {
    frame.put(x, first_row - 1, heading, faint)
  }

  households = game.households()
  for i, household in households { draw_household(edit frame, first_row + i, household) }

  granted = households.sum(household => household.got().size)
  missed = households.sum(household => household.missed().size)
  housed = game.residents.size
  y = first_row + households.size
  frame.put(1, y, "─".repeat(78), faint)
  frame.put(name_left + 1, y + 1, "{housed} of {households.size} families housed, ", plain)
  frame.append("{granted} of {granted + missed} wishes granted", plain)
  frame.put(points_left - 12, y + 1, "Final score {game.score()}".pad_start(18), bold)
  frame.put(name_left + 1, y + 3, verdict(households.size - housed, missed), bold)
}

fn draw_household(edit frame: Frame, y: Int, household: Household) {
  var got = names(household.got()), missed = names(household.missed())
  if household.home is some(home) {
    got.insert(0, "{home.squares} squares")
  } else {
    missed.insert(0, "a home")
  }

  frame.put(
    name_left,
    y,
    " {household.family.plural().pad_end(8)}{room_picture.face(household)} ",
    room_picture.family_style(household.family),
  )
  frame.put(got_left, y, got.join(", "), good)
  frame.put(missed_left, y, missed.join(", "), bad)
  frame.put(points_left, y, "{household.points()}".pad_start(6), plain)
}

fn names(wishes: [Wish]) -> List<Text> { wishes.map(wish => "{wish.noun}") }

table verdict(sent_away: Int, wishes_missed: Int) -> Str {
  0     | 0     => "Not one grumble from cuff to toe. The old woman in the shoe is jealous."
  0     | 1..=3 => "The best address in the meadow. There's a waiting list for the other boot."
  0     | _     => "Everyone's in, though it pinches here and there."
  1..=3 | _     => "A snug fit for most. The rest have gone to look at a mitten."
  _     | _     => "Word has got around. Perhaps the giant should have his boot back."
}
