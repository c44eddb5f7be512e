import ./samples { id_of, library_of }

// Returns the rows of the first file's page, as they're drawn.
fn drawn(files: [(Text, Text)], columns: Size) -> List<Text> {
  library = library_of(files)
  lines = page.fill(library, id_of(library, files[0].0))
  wrap(library, lines, columns).map(row => {
    (first, rest) = margins(library, lines[row.line], columns)
    margin = if row.span.start == 0 { first } else { rest }
    "{margin}{row.span.of(text_of(library, lines[row.line])).trim_end()}"
  })
}

test "items and quotes wrap inside their margins, and a blank line has a row" {
  expect drawn([("a.md", "one two three\n\n- one two three\n> one two three")], 10)
    == ["one two", "three", "", "• one two", "  three", "> one two", "> three"]
}

test "an embed has a bar, and a caption if it shares its block" {
  expect drawn([("a.md", "![[b]]\n\nSee ![[b]]"), ("b.md", "one two")], 8)
    == ["b", "┃ one", "┃ two", "", "See b", "┏ b", "┃ one", "┃ two"]
}

test "a deep embed shows its depth as a number" {
  files: List<(Text, Text)> = [
    ("a.md", "![[b]]"),
    ("b.md", "![[c]]"),
    ("c.md", "![[d]]"),
    ("d.md", "![[a]]"),
  ]
  expect drawn(files, 60)[3..] == ["┃ ┃ ┃ a", "┃4┃ ↻ Stopped here: this embeds itself."]
}

test "no text is lost at any width" (text: Text, columns: u8) {
  library = library_of([("a.md", text)])
  lines = page.fill(library, 0)
  rows = wrap(library, lines, Size(columns))
  for index, line in lines {
    if line.content is not :block { continue }
    whole = text_of(library, line)
    own = rows.filter(row => row.line == index)
    expect own.size > 0 and own.map(row => row.span.of(whole)).join("") == whole
  }
}

test "an indented line keeps its indent, and an embed that's alone on one needs no caption" {
  expect drawn([("a.md", "    ![[b]]\n      one two"), ("b.md", "*x*")], 10)
    == ["    ![[b]]", "┃ x", "      one", "two"]
}
