// The writing around the boot, laid out for a screen of 80 by 24.
import extra/tui { Frame, Style }
import ./app { App, Prospect }
import ./comfort { Household }
import ./family { Wish }
import ./game { Game }
import ./room_picture
import ./wording

pub const plain = Style {}
pub const bold = Style { bold: true }
pub const faint = Style { dim: true }
pub const good = Style { color: :green, bold: true }
pub const bad = Style { color: :red, bold: true }

const card_left = 33
const roster_left = 54
const roster_top = 10
const message_row = 22
const keys_row = 23

pub fn draw_title(edit frame: Frame, game: Game) {
  frame.put(1, 0, "Eleven Families, One Boot", bold)
  left = game.layout.stairs_left()
  frame.put(card_left, 0, "Stairs {left} ", plain)
  frame.append("╫".repeat(left), Style { color: :yellow })
  frame.put(50, 0, "Score {game.score()}", plain)
  frame.put(64, 0, "Game {game.seed}".pad_start(15), faint)
}

pub fn draw_removals(edit frame: Frame, game: Game) {
  frame.put(card_left, 1, "Removals {game.removals_left()}", plain)
}

pub fn draw_card(edit frame: Frame, app: App) {
  family = app.featured_family()
  style = room_picture.family_style(family)
  frame.put(card_left, 2, " The {family.plural()} ", Style { ..style, bold: true })
  frame.append(" want ", plain)
  frame.append(wording.wishes(family.wishes()), bold)
  frame.put(card_left, 3, family.story(), Style { italic: true })
  if family.is_loud { frame.append(" Loud!", bad) }

  for choice in 0..3 {
    x = card_left + 3 + 14 * choice
    is_held = choice == app.hand.choice and app.move_kind().holds_room()
    frame.put(
      x,
      5,
      if is_held { "[{choice + 1}]" } else { " {choice + 1}" },
      if is_held { bold } else { faint },
    )
    for (column, row) in app.hand.shape(choice).cells {
      frame.put(x + 4 + 2 * column, 5 + row, if is_held { "██" } else { "▒▒" }, plain)
    }
  }
}

// Lists every family in order of arrival, so that the player can plan for those still to come.
pub fn draw_roster(edit frame: Frame, game: Game, current: Size) {
  limits = "≥{comfort.least_light}    ≤{comfort.most_noise}    ≤{comfort.longest_climb}"
  frame.put(roster_left + 9, roster_top - 1, "light noise climb", plain)
  frame.put(roster_left + 1, roster_top, "wanted    {limits}", faint)
  for i, household in game.households() {
    y = roster_top + 1 + i
    family = household.family
    is_gone = i < game.turn and household.home is none
    style = if household.home is none {
      Style { dim: i != current, strike: is_gone }
    } else {
      room_picture.family_style(family)
    }

    if i == current { frame.put(roster_left - 1, y, ">", bold) }
    frame.put(
      roster_left,
      y,
      " {family.surname}{if family.is_loud { "!" } else { "" }}".pad_end(8),
      style,
    )
    if is_gone {
      frame.append("   sent away", faint)
    } else {
      for wish in Wish.all { append_measure(edit frame, household, wish) }
    }
  }
}

fn append_measure(edit frame: Frame, household: Household, wish: Wish) {
  is_wanted = household.family.wants(wish)
  home = household.home else return frame.append(if is_wanted { "    ? " } else { "      " }, faint)
  amount = match wish {
    :light => home.light
    :quiet => home.noise
    :short_climb => home.climb
  }

  (mark, style) = if not is_wanted {
    (" ", faint)
  } else if home.grants(wish) {
    ("✓", good)
  } else {
    ("✗", bad)
  }

  frame.append("{amount}".pad_start(5) + mark, style)
}

pub fn draw_message(edit frame: Frame, app: App, prospect: Prospect) {
  is_bad_news = app.hand.fits_nowhere or prospect is :refused(_)
  frame.put(1, message_row, wording.message(app, prospect), if is_bad_news { bad } else { bold })
}

// Each entry is a key, a space and what it does.
pub fn draw_keys(edit frame: Frame, entries: [Str]) {
  frame.put(0, keys_row, " ", plain)
  for entry in entries {
    (key, _) = entry.cut(' ')
    frame.append(key, bold)
    frame.append("{entry.trim_prefix(key)}  ", faint)
  }
}

// This takes the place of the keys.
pub fn draw_leave_question(edit frame: Frame) {
  frame.put(0, keys_row, " ".repeat(frame.columns), plain)
  frame.put(1, keys_row, "{wording.leave_question}  ", bad)
  frame.append("y", bold)
  frame.append(" leave  ", faint)
  frame.append("any other key", bold)
  frame.append(" stay", faint)
}
