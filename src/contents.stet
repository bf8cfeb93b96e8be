// Draws the boot with all that's in it: the homes, and what the player is holding.
import extra/tui { Frame, Style }
import ./app { App, Prospect }
import ./family { Family }
import ./game { Game }
import ./picture
import ./room_picture

// These are reversed so that what's held stands out on a terminal with no color.
const allowed = Style { color: :numbered(120), background: :numbered(16), reverse: true }
const refused = Style { color: :numbered(160), background: :numbered(231), reverse: true }

// Shows the boot as it would be after the move in hand, or as it stands if that's refused.
pub fn draw_move(edit frame: Frame, app: App, prospect: Prospect) {
  is_refused = prospect is :refused(_)
  is_visiting = app.move_kind().holds_room() and not is_refused
  shown = if prospect is :allowed(next) { next } else { app.game }
  draw(edit frame, shown, visitor: if is_visiting { app.featured_family() } else { none })

  held = app.held_squares()
  match (app.move_kind(), is_refused) {
    (:placing_room | :moving_home(_), false) => {}  // It has been drawn as the visitor's home.
    (:placing_stair | :taking_down_stair(_), false) =>
      picture.draw_held_stair(edit frame, held[0], allowed)
    (:taking_down_stair(_), true) => picture.draw_held_stair(edit frame, held[0], refused)
    (:placing_room | :placing_stair | :moving_home(_), true) => {
      room_picture.draw_crossed_out(edit frame, held, refused)
      picture.draw_arrow_through(edit frame, app.game.layout.plan, held, refused)
    }
  }
}

// A visitor is only trying a room out. It's highlighted, and so is its way out.
pub fn draw(edit frame: Frame, game: Game, visitor: Family? = none) {
  layout = game.layout
  visited = game.residents.find_where(family => some(family) == visitor)
  picture.draw_boot(
    edit frame,
    layout,
    if visited is some(room_index) { layout.ways_out[room_index] } else { [] },
  )
  for household in game.households() {
    room_index = game.residents.find(household.family) else continue
    style = if some(room_index) == visited {
      allowed
    } else {
      room_picture.family_style(household.family)
    }

    room_picture.draw_home(
      edit frame,
      layout.plan.rooms[room_index],
      layout.ways_out[room_index][0],
      household,
      style,
    )
  }
}
