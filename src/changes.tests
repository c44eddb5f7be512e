fn counted(before: [(Text, Text)], after: [(Text, Text)]) -> Changes {
  between(parsed(before), parsed(after))
}

fn parsed(files: [(Text, Text)]) -> List<Note> {
  files.map(((path, text)) => note.parse(path, text))
}

test "notes are counted by their paths, in any order" {
  expect counted(
    [("a.md", "A"), ("b.md", "B"), ("c.md", "C")],
    [("d.md", "D"), ("c.md", "# New title"), ("b.md", "B"), ("a.md", "")],
  ) == Changes { added: 1, changed: 2 }
  expect counted([("a.md", "A"), ("b.md", "B")], [("b.md", "B"), ("a.md", "A")]) == Changes {}
}

test "a renamed file is one new and one gone" {
  expect counted([("a.md", "# A")], [(each("b.md", "A.md", "a.txt", "x/a.md"), "# A")])
    == Changes { added: 1, gone: 1 }
}

test "a change counts even if it doesn't show" {
  text = each("One *two*\n", "One _two_", "One\n*two*", "\nOne *two*", "---\n---\nOne *two*")
  expect counted([("a.md", "One *two*")], [("a.md", text)]) == Changes { changed: 1 }
}

test "other line endings, or a byte order mark, are no change" {
  expect counted([("a.md", "A\nB\n")], [("a.md", each("A\r\nB\r\n", "\u{feff}A\nB\n"))])
    == Changes {}
}

test "a note hasn't changed because what it embeds has" {
  expect counted([("a.md", "![[b]]"), ("b.md", "B")], [("a.md", "![[b]]"), ("b.md", "C")])
    == Changes { changed: 1 }
}
