// The frame around the pages, and the keys that work on all of them.
import extra/term_ui as ui
import ./app { App }

// This runs again after every key or timer, so it changes the state only inside a handler.
pub fn show(edit app: App) {
  ui.label("Pookkalam")
  app.draw.show(edit app.project)
  if ui.is_pressed(:char('q')) { ui.quit() }
}
