// The screen on which the text of every note is searched.
import extra/term_ui as ui
import extra/tui { Run, Style, StyledRange }
import ./app { App }
import ./index { Hit }
import ./library { Library }
import ./search { Search }
import ./snippet { Snippet }
import ./styles

// It's a dialog that covers the screen, so that what's below keeps its focus and its scrolling.
pub fn dialog(edit app: App) {
  ui.dialog("search", "Search", width: :fill, height: :fill, () => {
    var typed = copy app.search.typed
    is_entered = ui.text_input("query", edit typed, placeholder: "words, \"a phrase\" or #tag")
    app.search.set_typed(typed)
    ui.label(count(app.search), style: styles.muted)
    ui.separator()
    ui.with_size((columns, _) => {
      results = app.search.results
      app.search.selected = ui.list(
        "results",
        results.hits.size,
        app.search.selected,
        takes_focus: false,
        row => {
          // The last column is the scrollbar's.
          show_hit(app.library.value, app.search, results.hits[row], max(columns - 1, 0))
        },
      )
    })

    if is_entered { app.open_result() }
    if ui.is_pressed(:escape) { app.is_searching = false }
    ui.label("↑ ↓ select  enter open  escape go back", style: styles.muted)
  })
}

fn count(search: Search) -> Text {
  if search.query.is_empty() { return "Type to search the text of every note." }
  results = search.results
  if results.hits.is_empty() { return "No results." }
  "{results.hits.size.with_noun("result")} in {results.note_count.with_noun("note")}"
}

const indent = "  "

// The path is what tells apart notes whose titles are alike, so it's never cut.
fn show_hit(library: Library, search: Search, hit: Hit, columns: Size) {
  (each, terms) = (library.notes[hit.note], search.query.terms)
  var heading = runs(snippet.of_name(each.title, terms), columns, Style { bold: true })
  nicknames = each.nicknames.map(name => snippet.of_name(name, terms))
  if nicknames.first_where(name => not name.matches.is_empty()) is some(nickname) {
    heading.append([Run { text: " (" }] + runs(nickname, columns) + [Run { text: ")" }])
  }

  ui.styled_text(heading + [Run { text: "  {each.path}", style: styles.muted }])
  room = max(columns - indent.size, 0)
  sentence = search.index.snippet(hit.note, hit.spot else return, terms, room)
  ui.styled_text([Run { text: indent }] + runs(sentence, room), wraps: false)
}

fn runs(whole: Snippet, columns: Size, style: Style = Style {}) -> List<Run> {
  (text, spans) = whole.cut(columns)
  highlight = styles.of_match(style, is_current: false)
  ranges = spans.map(span => StyledRange { start: span.start, end: span.end, style: highlight })
  tui.styled_runs(text, [StyledRange { start: 0, end: text.size, style }] + ranges)
}
