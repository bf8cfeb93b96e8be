// What each key does.
import extra/term_ui as ui
import extra/tui { Key }
import ./app { App }

pub fn handle(edit app: App) {
  if app.is_asking_to_leave { return handle_answer(edit app) }
  if ui.is_pressed(:char('q')) {
    return if app.has_game_to_lose() { app.ask_to_leave() } else { ui.quit() }
  }

  if ui.is_pressed(:char('?')) { return app.toggle_help() }
  if app.is_reading_help {
    if is_either_pressed(:enter, ' ') or ui.is_pressed(:escape) { app.toggle_help() }
    return
  }

  if ui.is_pressed(:char('m')) { return app.pick_next() }
  if ui.is_pressed(:char('M')) { return app.pick_previous() }
  if app.is_picking() { return handle_picked_keys(edit app) }
  if ui.is_pressed(:char('u')) { return app.undo() }
  if not app.game.is_over() { return handle_building_keys(edit app) }
  if ui.is_pressed(:tab) { app.toggle_admiring() }
  if ui.is_pressed(:char('n')) { app = app.next_game() }
}

// There's no space to ask, so the message warns instead, and the game waits.
pub fn handle_while_too_small() {
  if ui.is_pressed(:char('q')) { ui.quit() }
}

fn handle_answer(edit app: App) {
  ui.intercept_keys(event => {
    match event {
      :key(:char('c'), :ctrl) => return false  // This goes on to interrupt the program.
      :key(:char('y'), :plain) => ui.quit()
      :key(_, _) => app.stay()
      else => return false
    }

    true
  })
}

fn is_either_pressed(key: Key, letter: Char) -> Bool {
  ui.is_pressed(key) or ui.is_pressed(:char(letter))
}

fn handle_picked_keys(edit app: App) {
  if app.move_kind().holds_room() { handle_placing_keys(edit app) }
  if is_either_pressed(:enter, ' ') { app.make_move() }
  if is_either_pressed(:escape, 'u') { app.drop_pick() }
}

fn handle_building_keys(edit app: App) {
  handle_placing_keys(edit app)
  if ui.is_pressed(:char('s')) { app.toggle_stair() }
  if is_either_pressed(:enter, ' ') { app.make_move() }
  if ui.is_pressed(:char('x')) { app.send_away() }
  if ui.is_pressed(:char('t')) { app.tidy() }
}

fn handle_placing_keys(edit app: App) {
  if is_either_pressed(:left, 'h') { app.move_by(-1, 0) }
  if is_either_pressed(:down, 'j') { app.move_by(0, 1) }
  if is_either_pressed(:up, 'k') { app.move_by(0, -1) }
  if is_either_pressed(:right, 'l') { app.move_by(1, 0) }
  if ui.is_pressed(:char('1')) { app.choose(0) }
  if ui.is_pressed(:char('2')) { app.choose(1) }
  if ui.is_pressed(:char('3')) { app.choose(2) }
  if ui.is_pressed(:char('r')) { app.rotate() }
  if ui.is_pressed(:char('f')) { app.find_place() }
}
