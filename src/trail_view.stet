// Shows the trail, as a row above the note and as a list to jump along.
import extra/term_ui as ui
import extra/tui { Run, Style }
import ./app { App }
import ./heights
import ./library { Library }
import ./note_list
import ./reader { Visit }
import ./styles
import ./trail { Trail }

const separator = " › "

// A row that has the current note, as many earlier ones as fit, and then the later ones.
pub fn crumbs(library: Library, trail: Trail, current: Visit) {
  ui.with_size(height: :fixed(heights.trail), (columns, _) => {
    title = library.notes[current.note].title
    var before = ""
    for visit in reverse trail.earlier {
      longer = library.notes[visit.note].title + separator + before
      if tui.display_width(" …{separator}{longer}{title} …") > columns {
        before = "…{separator}{before}"
        break
      }

      before = longer
    }

    after = trail.later.last_items(columns)
      .reversed()
      .map(visit => separator + library.notes[visit.note].title)
    ui.styled_text(
      [
        Run { text: " {before}" },
        Run { text: title, style: Style { bold: true } },
        Run { text: after.join(""), style: styles.muted },
      ],
      wraps: false,
    )
  })
}

pub fn dialog(edit app: App) {
  row = app.trail_row else return
  visits = app.trail.visits(app.reader?.visit else return)
  ui.dialog("trail", "Trail", width: :percent(80), () => {
    app.trail_row = note_list.menu(app.library.value, visits.map(visit => visit.note), row)
    if ui.is_pressed(:enter, help: "go there") { app.jump_along_trail() }
    if ui.is_pressed(:escape, help: "cancel") or ui.is_pressed(:char('t')) { app.trail_row = none }
  })
}
