// Wraps a page's lines into rows for a pane.
import extra/tui
import ./library { Library }
import ./page { Line, Notice }
import ./spans { Span }

// A byte in the text of one of a page's lines. Unlike a row, it doesn't depend on the pane's width.
pub data Position { line: Size, offset: Size = 0 }

pub Position is Ordered

pub data Row { line: Size, span: Span }

pub fn Row.start(self) -> Position { Position { line: @line, offset: @span.start } }

// Deeper embeds and quotes show their depth as a number, so that there's still room for their text.
const max_bars = 3

table explanation(notice: Notice) -> Str {
  :embeds_itself   => "↻ Stopped here: this embeds itself."
  :shown_above     => "↑ This is already shown above."
  :no_such_note    => "✗ No note has that name."
  :no_such_section => "✗ That note has no such section."
  :ambiguous       => "? Several notes have that name. Follow the link to choose one."
}

pub fn text_of(library: Library, line: Line) -> Str {
  text = library.block(line.place).prose.text
  match line.content {
    :block => text
    :embed(reference) => reference.span.of(text)
    :notice(notice) => explanation(notice)
  }
}

// Returns what's drawn to the left of a line's first row, and of its others. They're equally wide.
pub fn margins(library: Library, line: Line, columns: Size) -> (Text, Text) {
  bars = if line.depth <= max_bars { "┃ ".repeat(line.depth) } else { "┃{line.depth}┃ " }
  block = library.block(line.place)
  quotes = if line.content is :block { block.quotes } else { 0 }
  marks = if quotes <= max_bars { "> ".repeat(quotes) } else { ">{quotes}> " }
  (first, rest): (Text, Text) = match (line.content, block.kind) {
    (:embed(_), _) => ("┏ ", "┃ ")
    (:block, :item(indent, bullet)) => {
      spaces = " ".repeat(min(indent, columns / 3))
      ("{spaces}{bullet} ", spaces + " ".repeat(bullet.char_count() + 1))
    }
    (:block, :code) => ("  ", "  ")
    else => ("", "")
  }

  (bars + marks + first, bars + marks + rest)
}

pub fn wrap(library: Library, lines: [Line], columns: Size) -> List<Row> {
  var rows = List<Row>()
  for index, line in lines {
    text = text_of(library, line)

    // An embed that's alone in its block needs no caption, since the block is one.
    if line.content is :embed(_) and text.trim() == library.block(line.place).prose.text.trim() {
      continue
    }

    width = max(columns - tui.display_width(margins(library, line, columns).0), 1)
    if text.is_empty() {
      rows.push(Row { line: index, span: Span { start: 0, end: 0 } })
    }

    var start: Size = 0
    for runs in tui.wrap([tui.Run { text }], width) {
      end = start + runs.sum(run => run.text.size)
      rows.push(Row { line: index, span: Span { start, end } })
      start = end
    }
  }

  rows
}

// Returns the row that a position is on, or 0 if there are no rows.
pub fn row_at(rows: [Row], position: Position) -> Size {
  max(rows.partition_point(row => row.start() <= position) - 1, 0)
}
