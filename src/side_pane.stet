// The pane that lists the sentences that link to the open note, and then those that mention it.
import extra/term_ui as ui
import extra/tui { Frame, Run, Style }
import ./library { Library, Reference }
import ./moves
import ./reader { Reader }
import ./styles

// A longer sentence is cut to this many bytes on each side of the reference.
const max_context_bytes = 200

const entries_per_page = 5

pub fn show(library: Library, reader: Reader) {
  border = styles.border(reader.visit.pane is :side)
  ui.panel(
    "Backlinks",
    width: :percent(38),
    height: :fill,
    padding: (1, 0),
    border_style: border,
    () => { ui.canvas((edit frame) => draw(edit frame, library, reader)) },
  )
}

pub fn handle_keys(edit reader: Reader) {
  if moves.pressed(entries_per_page, reader.backlinks.count()) is some(entries) {
    reader.move_among_backlinks(entries)
  }

  if not reader.backlinks.mentioning.is_empty() and ui.is_pressed(:char('m'), help: "mentions") {
    reader.move_among_backlinks(reader.backlinks.linking.size - reader.visit.backlink)
  }
}

// It keeps the selected entry near the middle, and wraps only the entries around it.
fn draw(edit frame: Frame, library: Library, reader: Reader) {
  selected = reader.visit.backlink
  var below = entry_rows(library, reader, selected, frame.columns), above = List<List<Run>>()
  half = max(frame.rows - below.size, 0) / 2
  for index in selected + 1..reader.backlinks.count() + 1 {
    if below.size >= frame.rows { break }
    below.append(entry_rows(library, reader, index, frame.columns))
  }

  room_above = max(half, frame.rows - below.size)
  for index in reverse 0..selected {
    if above.size >= room_above { break }
    above = entry_rows(library, reader, index, frame.columns) + above
  }

  for y, runs in above.last_items(room_above) + below { frame.put_row(0, y, runs) }
}

// The entry after the last has only the headings of any groups that are empty.
fn entry_rows(library: Library, reader: Reader, index: Size, columns: Size) -> List<List<Run>> {
  found = reader.backlinks
  var rows = List<List<Run>>()
  if index == 0 { rows.append(heading("Links", found.linking.size, columns)) }
  if index == found.linking.size {
    rows.append(heading("Mentions", found.mentioning.size, columns))
  }

  reference = reader.backlink(index) else return rows
  is_selected = reader.visit.pane is :side and index == reader.visit.backlink
  remark = if library.targets(reference).size > 1 { " (ambiguous)" } else { "" }
  title =
    tui.truncate(library.notes[reference.sentence.place.note].title, max(columns - remark.size, 1))
  rows.push([
    Run { text: title, style: Style { bold: true, reverse: is_selected } },
    Run { text: remark, style: styles.warning },
  ])
  rows + tui.wrap(excerpt(library, reference), columns) + [[]]
}

fn heading(name: Str, count: Size, columns: Size) -> List<List<Run>> {
  title = Run {
    text: "{name} ({count.with_commas()}) ",
    style: Style { color: :magenta, bold: true },
  }

  row: List<Run> = [title, Run { text: "─".repeat(columns), style: styles.muted }]
  if count == 0 { [row, []] } else { [row] }
}

fn excerpt(library: Library, reference: Reference) -> List<Run> {
  text = library.block(reference.sentence.place).prose.text
  before = text[reference.sentence.span.start..reference.span.start].trim_start()
  after = text[reference.span.end..reference.sentence.span.end].trim_end()
  [
    Run {
      text: if before.size > max_context_bytes {
        "…{before.last_bytes(max_context_bytes)}"
      } else {
        before
      },
    },
    Run { text: reference.span.of(text), style: styles.of_reference(library, reference) },
    Run {
      text: if after.size > max_context_bytes {
        "{after.first_bytes(max_context_bytes)}…"
      } else {
        after
      },
    },
  ]
}
