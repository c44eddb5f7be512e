// How notes look in a list.
import extra/term_ui as ui
import extra/tui { Run }
import ./directory { NoteId }
import ./library { Library }
import ./styles

const max_menu_rows = 12

// The path is what tells apart two notes that have one title, so it's never cut from those.
pub fn row(library: Library, id: NoteId, wraps: Bool = false) {
  each = library.notes[id]
  nicknames = if each.nicknames.is_empty() { "" } else { " ({each.nicknames.join(", ")})" }
  ui.styled_text(
    [Run { text: each.title + nicknames }, Run { text: "  {each.path}", style: styles.muted }],
    wraps: wraps or library.is_ambiguous(each.title),
  )
}

// A list for a dialog. Returns the position that's selected now.
pub fn menu(library: Library, notes: [NoteId], selected: Size) -> Size {
  height: ui.Length = :at_most(max_menu_rows)
  ui.list(
    "menu",
    notes.size,
    selected,
    height: height,
    index => row(library, notes[index], wraps: true),
  )
}
