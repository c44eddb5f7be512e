// The screen on which a note is chosen: the tree of tags, a filter and the notes that pass it.
import extra/term_ui as ui
import ./app { App }
import ./note_list
import ./styles

pub fn show(edit app: App) {
  ui.autofocus(if app.screen is :filter { "filter" } else { "notes" })
  ui.row(() => {
    tag_panel(edit app)
    note_panel(edit app)
  })

  if not ui.has_focus("filter") and ui.is_pressed(:char('/'), help: "filter") { ui.focus("filter") }
  if not ui.has_focus("filter") and ui.is_pressed(:char('t'), help: "tags") { ui.focus("tags") }
  is_narrowed = app.finder.query != "" or app.finder.tag_row != 0
  if is_narrowed {
    if not ui.has_focus("filter") and ui.is_pressed(:char('c'), help: "clear") {
      app.finder.set_filter(app.library.notes, "", 0)
    }
  }

  // The row of keys has no room for both c and Esc.
  if app.reader is not none
      and ui.is_pressed(:escape, help: if is_narrowed { "" } else { "back" }) {
    app.screen = :reader
  }

  if app.problems.value.first() is some(first) {
    ui.label(
      "{app.problems.size} left out, and listed when you quit. {first}",
      style: styles.warning,
    )
  }
}

fn tag_panel(edit app: App) {
  ui.panel("Tags", width: :percent(28), () => {
    tags = app.finder.tags
    row = ui.list("tags", tags.size + 1, app.finder.tag_row, index => {
      tag = tags.value.get(index - 1) else return counted("All notes", app.library.notes.size)
      counted(
        "{"  ".repeat(tag.depth())}{if tag.depth() == 0 { "#" } else { "/" }}{tag.name()}",
        tag.note_count,
      )
    })

    app.finder.set_filter(app.library.notes, app.finder.query, row)
    if ui.is_pressed(:enter, help: "list notes")
        or ui.is_pressed(:right)
        or ui.is_pressed(:escape) {
      ui.focus("notes")
    }
  })
}

fn counted(name: Str, count: Size) {
  ui.row(gap: 1, () => {
    ui.label(name, width: :fill)
    ui.label(count.with_commas(), style: styles.muted)
  })
}

fn note_panel(edit app: App) {
  within = app.finder.tag().map(tag => " in #{tag}") else ""
  share = "{app.finder.matches.size.with_commas()} of {app.library.notes.size.with_commas()}"
  ui.panel("Notes{within}: {share}", width: :fill, () => {
    filter_input(edit app)
    ui.separator()
    if app.finder.matches.is_empty() { ui.label("No note fits.", style: styles.muted) }
    app.finder.selected = ui.list("notes", app.finder.matches.size, app.finder.selected, row => {
      note_list.row(app.library.value, app.finder.matches[row])
    })

    if ui.is_pressed(:enter, help: "open") { open_chosen(edit app) }
    if ui.is_pressed(:left) { ui.focus("tags") }
  })
}

fn open_chosen(edit app: App) { app.open(app.finder.chosen() else return) }

fn filter_input(edit app: App) {
  var query = copy app.finder.query
  hint = "/ filters by title, nickname or #tag"
  if ui.text_input("filter", edit query, placeholder: hint) { open_chosen(edit app) }
  app.finder.set_filter(app.library.notes, query, app.finder.tag_row)
  if not ui.has_focus("filter") { return }

  if ui.is_pressed(:escape, help: "stop typing") { ui.focus("notes") }
  if ui.is_pressed(:up) and app.finder.selected > 0 { app.finder.selected -= 1 }
  if ui.is_pressed(:down) and app.finder.selected + 1 < app.finder.matches.size {
    app.finder.selected += 1
  }
}
