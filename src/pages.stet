// Lays out the pages: the help, a family's turn and the ending.
import extra/tui { Frame }
import ./app { App, Prospect }
import ./contents
import ./help
import ./panels
import ./score_sheet

pub const page_columns = 80
pub const page_rows = 24

pub fn current(app: App) -> Frame {
  var frame = Frame.new((page_columns, page_rows))
  if app.is_reading_help {
    help.draw(edit frame)
    panels.draw_keys(edit frame, ["Enter play"])
  } else if app.game.is_over() {
    draw_ending(edit frame, app)
  } else {
    draw_turn(edit frame, app)
  }

  if app.is_asking_to_leave { panels.draw_leave_question(edit frame) }
  frame
}

fn draw_ending(edit frame: Frame, app: App) {
  if app.is_admiring {
    contents.draw(edit frame, app.game)
    panels.draw_roster(edit frame, app.game, app.game.turn)
  } else {
    score_sheet.draw(edit frame, app.game)
  }

  panels.draw_title(edit frame, app.game)
  other_page = if app.is_admiring { "Tab see the score" } else { "Tab see the boot" }
  panels.draw_keys(edit frame, [other_page, "n next game", "u undo", "q quit"])
}

fn draw_turn(edit frame: Frame, app: App) {
  prospect = app.prospect()
  panels.draw_title(edit frame, app.game)
  panels.draw_removals(edit frame, app.game)
  panels.draw_card(edit frame, app)
  panels.draw_roster(
    edit frame,
    if prospect is :allowed(next) { next } else { app.game },
    app.featured_turn(),
  )
  panels.draw_message(edit frame, app, prospect)
  panels.draw_keys(edit frame, turn_keys(app, prospect))

  // This comes last, since what's held can be moved over the newcomers' card.
  contents.draw_move(edit frame, app, prospect)
}

fn turn_keys(app: App, prospect: Prospect) -> List<Str> {
  placing: List<Str> = ["←↓↑→", "123", "r turn", "f find"]
  building: List<Str> = ["Enter build", "m pick", "x away", "u undo", "? help"]
  picking: List<Str> = ["m next", "M previous", "Esc back", "? help"]

  // While picking, Enter is last, so that the others stay put as it comes and goes.
  match (app.move_kind(), prospect) {
    (:placing_room, _) => placing + ["s stair"] + building
    (:placing_stair, _) => placing + ["s room "] + building
    (:moving_home(_), :allowed(_)) => placing + picking + ["Enter move"]
    (:moving_home(_), :already_home) => placing + picking + ["Enter stay"]
    (:moving_home(_), :refused(_)) => placing + picking
    (:taking_down_stair(_), :allowed(_)) => picking + ["Enter take down"]
    (:taking_down_stair(_), _) => picking
  }
}
