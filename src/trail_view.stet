// Shows the trail.
import extra/term_ui as ui
import extra/tui { Run, Style }
import ./library { Library }
import ./reader { Visit }
import ./styles
import ./trail { Trail }

const separator = " › "

// A row that has the current note, as many earlier ones as fit, and then the later ones.
pub fn crumbs(library: Library, trail: Trail, current: Visit) {
  ui.with_size(height: :fixed(1), (columns, _) => {
    title = library.notes[current.note].title
    var before = ""
    for visit in reverse trail.earlier {
      longer = library.notes[visit.note].title + separator + before
      if tui.display_width(" …{separator}{longer}{title} …") > columns {
        before = "…{separator}{before}"
        break
      }

      before = longer
    }

    after = trail.later.last_items(columns)
      .reversed()
      .map(visit => separator + library.notes[visit.note].title)
    ui.styled_text(
      [
        Run { text: " {before}" },
        Run { text: title, style: Style { bold: true } },
        Run { text: after.join(""), style: styles.muted },
      ],
      wraps: false,
    )
  })
}
