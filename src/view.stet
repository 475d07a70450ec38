// What the screen shows, and what each key does.
import extra/term_ui as ui
import extra/tui { Style }
import ./app { App }

// This runs again after every key or timer, so the state only changes inside a handler.
pub fn show(edit app: App) {
  ui.canvas((edit frame) => {
    for pick, line in app.grid.lines() { frame.put(0, pick, line, Style {}) }
    frame.cursor = (app.cursor.end, app.cursor.pick)
  })

  if ui.is_pressed(:left) { app.move(-1, 0) }
  if ui.is_pressed(:right) { app.move(1, 0) }
  if ui.is_pressed(:up) { app.move(0, -1) }
  if ui.is_pressed(:down) { app.move(0, 1) }
  if ui.is_pressed(:char(' '), help: "flip") { app.flip_cell() }
  if ui.is_pressed(:char('q'), help: "quit") { ui.quit() }
  ui.key_help()
}
