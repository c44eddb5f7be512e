// The pane that shows the open note.
import unicode
import extra/term_ui as ui
import extra/tui { Frame, Run, Style, StyledRange }
import ./heights
import ./highlights
import ./layout { Position, Row }
import ./library { Library }
import ./moves
import ./reader { Reader }
import ./spans { Span }
import ./styles

pub fn show(library: Library, edit reader: Reader, page_height: Size) {
  // The title depends on the size too, so that's measured outside the border and the padding.
  ui.with_size((columns, rows) => {
    reader.resize(max(columns - 4, 1), page_height)
    ui.panel(
      title(library, reader, heights.inside_pane(rows)),
      width: :fill,
      height: :fill,
      padding: (1, 0),
      border_style: styles.border(reader.visit.pane is :note),
      () => { ui.canvas((edit frame) => draw(edit frame, library, reader)) },
    )
  })
}

pub fn handle_keys(edit reader: Reader) {
  page = max(reader.height - 1, 1)
  if moves.pressed(page, reader.rows.size) is some(rows) { reader.scroll_by(rows) }
  if ui.is_pressed(:char('n'), help: "next link") or ui.is_pressed(:right) { reader.select_next() }
  if ui.is_pressed(:char('p')) or ui.is_pressed(:left) { reader.select_previous() }
}

fn title(library: Library, reader: Reader, shown_rows: Size) -> Text {
  name = library.notes[reader.visit.note].title
  if reader.rows.size <= shown_rows { return name }
  "{name} · {(reader.top_row() + shown_rows) * 100 / reader.rows.size}%"
}

fn draw(edit frame: Frame, library: Library, reader: Reader) {
  if reader.lines.is_empty() { frame.put(0, 0, "This note is empty.", styles.muted) }
  for y, row in reader.rows.value[reader.top_row()..].first_items(frame.rows) {
    line = reader.lines[row.line]
    (first, rest) = layout.margins(library, line, frame.columns)
    margin = Run { text: if row.span.start == 0 { first } else { rest }, style: styles.muted }
    body = if library.block(line.place).kind is :rule {
      [Run { text: "─".repeat(frame.columns), style: styles.muted }]
    } else {
      text = row.span.of(layout.text_of(library, line))
      tui.styled_runs(text, ranges(library, reader, row), offset: row.span.start)
    }

    frame.put_row(0, y, [margin] + body)
  }
}

fn ranges(library: Library, reader: Reader, row: Row) -> List<StyledRange> {
  line = reader.lines[row.line]
  if line.content is :embed(_) { return [styled(row.span, styles.muted)] }
  if line.content is :notice(_) { return [styled(row.span, styles.warning)] }

  block = library.block(line.place)
  var found: List<StyledRange> = [styled(row.span, styles.of_block(block))]
  for mark in block.prose.marks {
    if mark.span.overlaps(row.span) { found.push(styled(mark.span, styles.of_mark(mark.kind))) }
  }

  for reference in reader.references_on(row.line) {
    if not reference.span.overlaps(row.span) { continue }
    is_selected = reader.visit.pane is :note
      and reader.visit.selected == Position { line: row.line, offset: reference.span.start }
    found.push(styled(reference.span, Style {
      ..styles.of_reference(library, reference),
      reverse: is_selected,
    }))
  }

  found + match_ranges(reader, row, block.prose.text, found)
}

// A match is drawn over each style that's under it, so that links and mentions still show.
fn match_ranges(reader: Reader, row: Row, text: Str, under: [StyledRange]) -> List<StyledRange> {
  var found = List<StyledRange>()
  (first, after) = highlights.on_row(reader.matches.value, row)
  for index in first..after {
    span = reader.matches[index].span
    is_current = reader.visit.current_match == index
    for range in under {
      // A letter is drawn with its marks, in the style of its first byte.
      start = max(unicode.grapheme_start(text, span.start), range.start)
      end = min(span.end, range.end)
      if start < end {
        found.push(StyledRange { start, end, style: styles.of_match(range.style, is_current) })
      }
    }
  }

  found
}

fn styled(span: Span, style: Style) -> StyledRange {
  StyledRange { start: span.start, end: span.end, style }
}
