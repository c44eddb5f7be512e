// The screen on which a note is read.
import extra/term_ui as ui
import ./app { App }
import ./note_pane

pub fn show(edit app: App) {
  edit reader = app.reader else panic("this screen is shown only once a note is open")
  note_pane.show(app.library.value, edit reader)
  note_pane.handle_keys(edit reader)

  if ui.is_pressed(:char('/'), help: "find") { app.search() }
  if ui.is_pressed(:escape) { app.screen = :finder }
}
