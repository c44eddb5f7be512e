// What the screen shows, and the keys that work everywhere.
import extra/term_ui as ui
import ./app { App }
import ./finder_view
import ./reader_view
import ./styles

// This runs again after every key, so it changes the state only in a handler, or in a way that's
// the same however often it's done.
pub fn show(edit app: App) {
  ui.intercept_keys(_ => {
    app.message.clear()
    false
  })

  match app.screen {
    :finder | :search => finder_view.show(edit app)
    :reader => reader_view.show(edit app)
  }

  if not ui.has_focus("filter") and ui.is_pressed(:char('q'), help: "quit") { ui.quit() }
  if app.message.is_empty() { ui.key_help() } else { ui.label(app.message, style: styles.warning) }
}
