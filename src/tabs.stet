// Expands a line's tabs. Each is shown as four spaces. But one that comes straight after a mark or
// a word is measured only to the next tab stop, so "-\tOn" has its text in the column that "\tOn"
// has.

// A tab that's measured as less than four: where its spaces end, and the column that it reaches.
type ShortTab { end: Size, column: Size }

pub type Expanded { pub readonly text: Text, short_tabs: List<ShortTab> }

pub fn expand(written: Str) -> Expanded {
  var text = "", short_tabs = List<ShortTab>(), column: Size = 0, rest = written
  text.reserve(written.size)
  while rest.cut('\t') is (before, some(after)) {
    text.add(before)
    column += before.size
    width = if text.ends_with(" ") { 4 } else { 4 - column % 4 }
    text.add("    ")
    column += width
    if width < 4 { short_tabs.push(ShortTab { end: text.size, column }) }
    rest = after
  }

  text.add(rest)
  Expanded { text, short_tabs }
}

// Returns the column in which a byte of the text is measured to be.
pub fn Expanded.column_at(self, offset: Size) -> Size {
  tab = @short_tabs.get(@short_tabs.partition_point(each => each.end <= offset) - 1)
    else return offset
  tab.column + offset - tab.end
}

test "a tab is four spaces, but after a mark it's measured to the next tab stop" {
  (written, text, column) = each(
    ("x", "x", 0),
    ("\t \tx", "         x", 9),
    ("-\tx", "-    x", 4),
    ("- \tx", "-     x", 6),
    ("1.\t-\t\tx", "1.    -        x", 12),
    ("100.\tx", "100.    x", 8),
  )
  line = expand(written)
  expect line.text == text and line.column_at(text.size - 1) == column
}
