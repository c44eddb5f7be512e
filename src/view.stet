// What the screen shows, and the keys that work everywhere.
import extra/term_ui as ui
import ./app { App }
import ./finder_view
import ./reader_view
import ./styles

const help = """
  In the list
    /  t  c         filter, choose a tag, clear both
    Enter  Esc      open a note, return to the open one
  In a note
    ↑ ↓  j k        scroll, as do Space, PgUp, PgDn, Home, End
    ← →  p n        select a link or a mention
    Tab  m          switch panes, skip to the side's mentions
    Enter           follow what's selected, in either pane
    b  f  t         go back, go forward, list the trail
    /  Esc          find a note, return to the list
  Links are cyan, yellow if ambiguous, and red if broken.
  Mentions are only underlined.
  """

// This runs again after every key, so it changes the state only in a handler, or in a way that's
// the same however often it's done.
pub fn show(edit app: App) {
  ui.intercept_keys(_ => {
    app.message.clear()
    false
  })

  match app.screen {
    :finder | :search => finder_view.show(edit app)
    :reader => reader_view.show(edit app)
  }

  if not ui.has_focus("filter") {
    if ui.is_pressed(:char('?'), help: "keys") { app.shows_help = true }
    if ui.is_pressed(:char('q'), help: "quit") { ui.quit() }
  }

  if app.shows_help { help_dialog(edit app) }
  if app.message.is_empty() { ui.key_help() } else { ui.label(app.message, style: styles.warning) }
}

fn help_dialog(edit app: App) {
  ui.dialog("help", "Keys", width: :fixed(66), () => {
    ui.text(help)
    if ui.is_pressed(:escape, help: "close")
        or ui.is_pressed(:char('?'))
        or ui.is_pressed(:char('q')) {
      app.shows_help = false
    }
  })
}
