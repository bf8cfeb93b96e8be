// Puts the page in the middle of the terminal and passes on the keys, unless it's too small.
import extra/term_ui as ui
import ./app { App }
import ./keys
import ./pages { page_columns, page_rows }
import ./wording

// This runs several times for each key, so it changes the app only when a key is pressed.
pub fn show(edit app: App) {
  ui.with_size((columns, rows) => {
    if columns < page_columns or rows < page_rows {
      ui.text(wording.too_small(app, page_columns, page_rows))
      keys.handle_while_too_small()
    } else {
      ui.canvas(
        (edit frame) => frame.put_frame(
          (columns - page_columns) / 2,
          (rows - page_rows) / 2,
          pages.current(app),
        )
      )
      keys.handle(edit app)
    }
  })
}
