// Returns the row, and the text of each match in it.
fn cut(text: Str, term: Str, columns: Size) -> (Text, List<Text>) {
  (row, spans) = of_name(text, [term]).cut(columns)
  (row, spans.map(span => "{span.of(row)}"))
}

test "a sentence that fits is whole" {
  expect cut("  one two six ", "six", 11) == ("one two six", ["six"])
}

test "a sentence that doesn't fit is cut so that its first match shows" {
  expect cut("one two six ten two", "two", 11) == ("one two si…", ["two"])
  expect cut("one two six ten two", "six", 11) == ("…wo six te…", ["six"])
  expect cut("one two six ten end", "end", 11) == ("…ix ten end", ["end"])
  expect cut("one two six ten end", "six ten end", 8) == ("…six te…", ["six te…"])
  expect cut("one two six ten end", "none", 8) == ("one two…", [])
}

test "the first match shows wherever there's room for it" (
  before: List<Char>,
  after: List<Char>,
  spare: u8,
) {
  // A block has no tabs.
  text = (before.map(c => "{c}") + [" zebra "] + after.map(c => "{c}")).join("").replace("\t", " ")
  columns = 7 + spare % 40
  (row, found) = cut(text, "zebra", columns)
  expect tui.display_width(row) <= columns and found.first() == "zebra"
}
