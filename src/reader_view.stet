// The screen on which a note is read.
import extra/term_ui as ui
import ./app { App }
import ./note_list
import ./note_pane
import ./side_pane
import ./trail_view

pub fn show(edit app: App, page_height: Size) {
  edit reader = app.reader else panic("this screen is shown only once a note is open")
  trail_view.crumbs(app.library.value, app.trail, reader.visit)
  ui.row(() => {
    note_pane.show(app.library.value, edit reader, page_height)
    side_pane.show(app.library.value, reader)
  })

  if ui.is_pressed(:tab, help: "pane") { reader.switch_pane() }
  if reader.visit.pane is :note {
    note_pane.handle_keys(edit reader)
    if reader.selected_reference() is some(reference) and ui.is_pressed(:enter, help: "follow") {
      app.follow(reference)
    }
  } else {
    side_pane.handle_keys(edit reader)
    if reader.selected_backlink() is some(reference) and ui.is_pressed(:enter, help: "go there") {
      app.open_source(reference)
    }
  }

  if ui.is_pressed(:char(']')) { app.move_among_matches(1) }
  if ui.is_pressed(:char('[')) { app.move_among_matches(-1) }
  if ui.is_pressed(:char('b'), help: "back") or ui.is_pressed(:backspace) { app.go_back() }
  if ui.is_pressed(:char('f')) { app.go_forward() }
  if ui.is_pressed(:char('t'), help: "trail") { app.trail_row = app.trail.earlier.size }
  if ui.is_pressed(:char('/'), help: "find") { app.start_filter() }
  if ui.is_pressed(:escape) { app.screen = :finder }
  choice_dialog(edit app)
  trail_view.dialog(edit app)
}

fn choice_dialog(edit app: App) {
  if app.choice is none { return }
  ui.dialog("choice", "Which note?", width: :percent(80), () => {
    edit choice = app.choice else return
    choice.selected = note_list.menu(app.library.value, choice.notes, choice.selected)
    if ui.is_pressed(:enter, help: "open") { app.choose() }
    if ui.is_pressed(:escape, help: "cancel") { app.choice = none }
  })
}
