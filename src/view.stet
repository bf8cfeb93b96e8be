// What the screen shows, and what each key does.
import extra/term_ui as ui
import extra/tui { Frame, Key }
import ./app { App, Prospect }
import ./contents
import ./help
import ./panels
import ./score_sheet

const page_columns = 80
const page_rows = 24

// This runs several times for each key, so it changes the app only when a key is pressed.
pub fn show(edit app: App) {
  ui.with_size((columns, rows) => {
    if columns < page_columns or rows < page_rows {
      quit = if app.has_game_to_lose() { "quit and lose this game" } else { "quit" }
      ui.text(
        "This boot is a size {page_columns} by {page_rows}. Enlarge the terminal, or press q to {quit}."
      )
      if ui.is_pressed(:char('q')) { ui.quit() }
    } else {
      ui.canvas(
        (edit frame) => frame.put_frame(
          (columns - page_columns) / 2,
          (rows - page_rows) / 2,
          page(app),
        )
      )
      handle_keys(edit app)
    }
  })
}

fn handle_keys(edit app: App) {
  if app.is_asking_to_leave { return handle_answer(edit app) }
  if ui.is_pressed(:char('q')) {
    return if app.has_game_to_lose() { app.ask_to_leave() } else { ui.quit() }
  }

  if ui.is_pressed(:char('?')) { return app.toggle_help() }
  if app.is_reading_help {
    if is_either_pressed(:enter, ' ') or ui.is_pressed(:escape) { app.toggle_help() }
    return
  }

  if ui.is_pressed(:char('m')) { return app.pick_next() }
  if ui.is_pressed(:char('M')) { return app.pick_previous() }
  if app.is_picking() { return handle_picked_keys(edit app) }
  if ui.is_pressed(:char('u')) { return app.undo() }
  if not app.game.is_over() { return handle_building_keys(edit app) }
  if ui.is_pressed(:tab) { app.toggle_admiring() }
  if ui.is_pressed(:char('n')) { app = app.next_game() }
}

fn handle_answer(edit app: App) {
  ui.intercept_keys(event => {
    match event {
      :key(:char('c'), :ctrl) => return false  // This goes on to interrupt the program.
      :key(:char('y'), :plain) => ui.quit()
      :key(_, _) => app.stay()
      else => return false
    }

    true
  })
}

fn is_either_pressed(key: Key, letter: Char) -> Bool {
  ui.is_pressed(key) or ui.is_pressed(:char(letter))
}

fn handle_picked_keys(edit app: App) {
  if app.move_kind().holds_room() { handle_placing_keys(edit app) }
  if is_either_pressed(:enter, ' ') { app.make_move() }
  if is_either_pressed(:escape, 'u') { app.drop_pick() }
}

fn handle_building_keys(edit app: App) {
  handle_placing_keys(edit app)
  if ui.is_pressed(:char('s')) { app.toggle_stair() }
  if is_either_pressed(:enter, ' ') { app.make_move() }
  if ui.is_pressed(:char('x')) { app.send_away() }
  if ui.is_pressed(:char('t')) { app.tidy() }
}

fn handle_placing_keys(edit app: App) {
  if is_either_pressed(:left, 'h') { app.move_by(-1, 0) }
  if is_either_pressed(:down, 'j') { app.move_by(0, 1) }
  if is_either_pressed(:up, 'k') { app.move_by(0, -1) }
  if is_either_pressed(:right, 'l') { app.move_by(1, 0) }
  if ui.is_pressed(:char('1')) { app.choose(0) }
  if ui.is_pressed(:char('2')) { app.choose(1) }
  if ui.is_pressed(:char('3')) { app.choose(2) }
  if ui.is_pressed(:char('r')) { app.rotate() }
  if ui.is_pressed(:char('f')) { app.find_place() }
}

fn page(app: App) -> Frame {
  var frame = Frame.new((page_columns, page_rows))
  if app.is_reading_help {
    help.draw(edit frame)
    panels.draw_keys(edit frame, ["Enter play"])
  } else if app.game.is_over() {
    draw_ending(edit frame, app)
  } else {
    draw_turn(edit frame, app)
  }

  if app.is_asking_to_leave { panels.draw_leave_question(edit frame) }
  frame
}

fn draw_ending(edit frame: Frame, app: App) {
  if app.is_admiring {
    contents.draw(edit frame, app.game)
    panels.draw_roster(edit frame, app.game, app.game.turn)
  } else {
    score_sheet.draw(edit frame, app.game)
  }

  panels.draw_title(edit frame, app.game)
  other_page = if app.is_admiring { "Tab see the score" } else { "Tab see the boot" }
  panels.draw_keys(edit frame, [other_page, "n next game", "u undo", "q quit"])
}

fn draw_turn(edit frame: Frame, app: App) {
  prospect = app.prospect()
  panels.draw_title(edit frame, app.game)
  panels.draw_removals(edit frame, app.game)
  panels.draw_card(edit frame, app)
  panels.draw_roster(
    edit frame,
    if prospect is :allowed(next) { next } else { app.game },
    app.featured_turn(),
  )
  panels.draw_prospect(edit frame, app, prospect)
  panels.draw_keys(edit frame, turn_keys(app, prospect))

  // This comes last, since what's held can be moved over the newcomers' card.
  contents.draw_move(edit frame, app, prospect)
}

fn turn_keys(app: App, prospect: Prospect) -> List<Str> {
  placing: List<Str> = ["←↓↑→", "123", "r turn", "f find"]
  building: List<Str> = ["Enter build", "m pick", "x away", "u undo", "? help"]
  picking: List<Str> = ["m next", "M previous", "Esc back", "? help"]

  // While picking, Enter is last, so that the others stay put as it comes and goes.
  match (app.move_kind(), prospect) {
    (:placing_room, _) => placing + ["s stair"] + building
    (:placing_stair, _) => placing + ["s room "] + building
    (:moving_home(_), :allowed(_)) => placing + picking + ["Enter move"]
    (:moving_home(_), :already_home) => placing + picking + ["Enter stay"]
    (:moving_home(_), :refused(_)) => placing + picking
    (:taking_down_stair(_), :allowed(_)) => picking + ["Enter take down"]
    (:taking_down_stair(_), _) => picking
  }
}
