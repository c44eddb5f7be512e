fn summary(before: [(Str, Str)], after: [(Str, Str)]) -> Text {
  between(parsed(before), parsed(after)).summary()
}

fn parsed(files: [(Str, Str)]) -> List<Note> { files.map(((path, text)) => note.parse(path, text)) }

test "notes are counted by their paths, in any order" {
  expect summary(
    [("a.md", "A"), ("b.md", "B"), ("c.md", "C")],
    [("d.md", "D"), ("c.md", "# New title"), ("b.md", "B"), ("a.md", "")],
  ) == "1 new, 2 changed, 0 gone"
  expect summary([("a.md", "A"), ("b.md", "B")], [("b.md", "B"), ("a.md", "A")])
    == "nothing has changed"
}

test "a renamed file is one new and one gone" {
  expect summary([("a.md", "# A")], [(each("b.md", "A.md", "a.txt", "x/a.md"), "# A")])
    == "1 new, 0 changed, 1 gone"
}

test "a change counts even if it doesn't show" {
  text = each("One *two*\n", "One _two_", "One\n*two*", "\nOne *two*", "---\n---\nOne *two*")
  expect summary([("a.md", "One *two*")], [("a.md", text)]) == "0 new, 1 changed, 0 gone"
}

test "other line endings, or a byte order mark, are no change" {
  expect summary([("a.md", "A\nB\n")], [("a.md", each("A\r\nB\r\n", "\u{feff}A\nB\n"))])
    == "nothing has changed"
}

test "a note hasn't changed because what it embeds has" {
  expect summary([("a.md", "![[b]]"), ("b.md", "B")], [("a.md", "![[b]]"), ("b.md", "C")])
    == "0 new, 1 changed, 0 gone"
}
