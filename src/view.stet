// What the screen shows, and what each key does.
import extra/term_ui as ui
import ./app { App }
import ./panes { Layout }

// This runs several times for each key, so it only changes the state inside a handler.
pub fn show(edit app: App) {
  ui.with_size((columns, rows) => {
    layout = Layout(app, columns, rows)
    ui.canvas((edit frame) => panes.draw(edit frame, app, layout))
  })

  ui.label("passage {app.current + 1} of {app.review.passages.size}")
  if is_typed('j') or ui.is_pressed(:down) { app.go_to(app.current + 1) }
  if is_typed('k') or ui.is_pressed(:up) { app.go_to(app.current - 1) }
  if is_typed('q') { ui.quit() }
}

fn is_typed(c: Char) -> Bool { ui.is_pressed(:char(c)) }
