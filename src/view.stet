// What the screen shows, and what each key does.
import extra/term_ui as ui
import ./picture

pub fn show() {
  ui.canvas((edit frame) => picture.draw_boot(edit frame))
  if ui.is_pressed(:char('q')) { ui.quit() }
}
