// The game's messages: the line under the boot, the question on leaving, and what a small terminal
// says. The help, the score sheet and the panels keep their own text beside its layout.
import ./app { App, Prospect }
import ./family { Family, Wish }
import ./game { Game }
import ./hand { MoveKind }
import ./layout { Refusal }

// A line starts in the second of the screen's 80 columns.
const longest_line = 79

pub const leave_question = "Leave this game? It isn't saved."

pub fn too_small(app: App, columns: Int, rows: Int) -> Text {
  quit = if app.has_game_to_lose() { "quit and lose this game" } else { "quit" }
  "This boot is a size {columns} by {rows}. Enlarge the terminal, or press q to {quit}."
}

// The line under the boot.
pub fn message(app: App, prospect: Prospect) -> Text {
  if app.hand.fits_nowhere { return fits_nowhere(app) }
  match prospect {
    :allowed(next) => forecast(app.move_kind(), app.game, next)
    :refused(reason) => refusal(app.game, reason)
    :already_home => "The {app.featured_family().plural()} live here now."
  }
}

fn fits_nowhere(app: App) -> Text {
  start = "This shape fits nowhere. Try another,"
  if app.is_picking() { return "{start} or go back with Escape." }
  stair = if app.game.layout.stairs_left() > 0 { " add a stair," } else { "" }
  keys = if app.has_anything_to_pick() {
    "m to pick or x to send away"
  } else {
    "or send them away with x"
  }

  "{start}{stair} {keys}."
}

pub fn wishes(list: [Wish]) -> Text { list.map(wish => wish.title).join(" and ") }

fn refusal(game: Game, reason: Refusal) -> Text {
  match reason {
    :outside_boot => "That would poke through the leather."
    :on_room(room_index) => "The {game.residents[room_index].plural()} already live there."
    :on_stair => "There's a stair in the way."
    :no_doorstep => "They'd have no way out. A side wall needs a path, a lace or a stair beside it."
    :doorstep_on_old_roof =>
      "They'd have no way out. That path is on their old roof, which would be gone."
    :dead_end => "They'd have no way out. They could step out, but not reach the cuff or toe."
    :shuts_in(room_index) => "That would shut the {game.residents[room_index].plural()} in."
    :on_lace => "There's already a lace to climb there."
    :no_stairs_left => "There are no stairs left. Press s to go back to the room."
  }
}

// Says what a move would do to the families who are already housed, with the losses first.
fn side_effects(before: Game, after: Game) -> List<Text> {
  var losses = List<Text>(), gains = List<Text>()
  later = after.households()
  for i, household in before.households() {
    if household.home is none { continue }
    name = household.family.plural()
    for wish in household.got() {
      if not later[i].has(wish) { losses.push("The {name} would lose their {wish.noun}.") }
    }

    for wish in household.missed() {
      if later[i].has(wish) { gains.push("The {name} would get {wish.title}.") }
    }
  }

  losses + gains
}

table headline(move_kind: MoveKind) -> Str {
  :placing_room or :moving_home(_) => "It fits"
  :placing_stair                   => "A stair fits here"
  :taking_down_stair(_)            => "Take this stair down"
}

fn forecast(move_kind: MoveKind, before: Game, after: Game) -> Text {
  change = after.score() - before.score()
  points = if change == 0 { "" } else { ": {if change > 0 { "+" } else { "" }}{change}" }
  effects = side_effects(before, after)
  start = "{headline(move_kind)}{points}. {effects.first() else ""}"
  if effects.size <= 1 { return start }
  line = "{start} (And {effects.size - 1} more.)"
  if line.size <= longest_line { line } else { "{start} ({effects.size - 1} more.)" }
}
