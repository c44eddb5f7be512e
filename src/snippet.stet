// A sentence or a name with its matches, as it's shown in the list of results.
import unicode
import extra/tui
import ./matches
import ./spans { Span }

// `first` is the match that has to show, or else is empty.
pub data Snippet { text: Str, matches: List<Span>, first: Span }

pub fn of_name(name: Str, terms: [Text]) -> Snippet {
  found = matches.find(name, terms)
  Snippet { text: name, first: found.first() else Span { start: 0, end: 0 }, matches: found }
}

// Returns the text in at most that many columns, with … where it's cut, and the matches in that.
pub fn Snippet.cut(self, columns: Size) -> (Text, List<Span>) {
  start = @cut_start(columns)
  lead = if @text[..start].is_blank() { "" } else { "…" }
  row = tui.truncate(lead + @text[start..].trim_end(), columns)
  shown = Span { start, end: start + max(row.size - lead.size, 0) }
  spans = @matches.filter(span => span.overlaps(shown)).map(span => Span {
    // A letter is drawn with its marks, in the style of its first byte.
    start: max(unicode.grapheme_start(@text, span.start), start) - start + lead.size,
    end: min(span.end, shown.end) - start + lead.size,
  })

  (row, spans)
}

fn Snippet.cut_start(self, columns: Size) -> Size {
  start = min(@text.size - @text.trim_start().size, @first.start)
  if tui.display_width(@text[start..@first.end]) < columns { return start }
  if tui.display_width(@text.trim()) <= columns { return start }

  // The match goes in the middle, unless the text ends sooner. Columns can be counted off as bytes,
  // since no character has more of the first. They're composed, so that either form is cut alike.
  half = max(columns - 2 - tui.display_width(@first.of(@text)), 0) / 2
  var room = max(half, columns - 1 - tui.display_width(@text[@first.start..].trim_end()))
  var from = unicode.grapheme_start(@text, @first.start)
  while from > 0 {
    previous = unicode.grapheme_start(@text, from - 1)
    room -= unicode.nfc(@text[previous..from]).size
    if room < 0 { break }
    from = previous
  }

  from
}
