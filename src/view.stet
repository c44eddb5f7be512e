// What the screen shows, and the keys that work everywhere.
import io
import extra/term_ui as ui
import ./app { App }
import ./finder_view
import ./folder { Contents }
import ./heights
import ./reader_view
import ./reading_message
import ./search_view
import ./styles

const help = """
  In the list
    /  t  c         filter, choose a tag, clear both
    Enter  Esc      open a note, return to the open one
  In a note
    ↑ ↓  j k        scroll, as do Space, PgUp, PgDn, Home, End
    ← →  p n        select a link or a mention
    Tab  m          switch panes, skip to the side's mentions
    Enter           follow what's selected, in either pane
    b  f  t         go back, go forward, list the trail
    /  Esc          find a note, return to the list
    ]  [            go to a search's next or previous match
  In either
    s               search every note's text
    r               read the folder again
  In the search, type words, "a phrase" or a #tag
    ↑ ↓  PgUp PgDn  select a result
    Enter  Esc      open it, go back
  Links are cyan, yellow if ambiguous, and red if broken.
  Mentions are only underlined.
  """

// This runs again after every key, so it changes the state only in a handler, or in a way that's
// the same however often it's done. `load` reads the folder.
pub fn show(edit app: App, load: fn() -> Contents fails io.Error) {
  ui.intercept_keys(_ => {
    app.dismiss_message()
    false
  })

  ui.with_size((columns, rows) => show_screen(edit app, load, columns, rows))
}

fn show_screen(edit app: App, load: fn() -> Contents fails io.Error, columns: Size, rows: Size) {
  match app.screen {
    :finder | :filter => finder_view.show(edit app)
    :reader => reader_view.show(edit app, heights.page(columns, rows))
  }

  if not ui.has_focus("filter") {
    // The row of keys under a note has no room for these two.
    (search, reread) = if app.screen is :reader { ("", "") } else { ("search", "reread") }
    if ui.is_pressed(:char('s'), help: search) { app.is_searching = true }
    if ui.is_pressed(:char('r'), help: reread) { read_again(edit app, load) }
    if ui.is_pressed(:char('?'), help: "keys") { app.shows_help = true }
    if ui.is_pressed(:char('q'), help: "quit") { ui.quit() }
  }

  if app.is_searching { search_view.dialog(edit app) }
  if app.shows_help { help_dialog(edit app) }
  footer(app.full_message(), columns)
}

fn footer(message: Str, columns: Size) {
  ui.column(height: :fixed(heights.footer(message, columns)), () => {
    if message.is_empty() { ui.key_help() } else { ui.text(message, style: styles.warning) }
  })
}

// It waits here, and not in `ui.hand_over`, which would drop the keys that are typed meanwhile.
fn read_again(edit app: App, load: fn() -> Contents fails io.Error) {
  contents = load() catch e {
    app.message = reading_message.unreadable(e)
    return
  }

  app.read_again(contents)
}

fn help_dialog(edit app: App) {
  ui.dialog("help", "Keys", width: :fixed(66), () => {
    ui.text(help)
    if ui.is_pressed(:escape, help: "close")
        or ui.is_pressed(:char('?'))
        or ui.is_pressed(:char('q')) {
      app.shows_help = false
    }
  })
}
