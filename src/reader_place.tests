import ./samples { id_of, library_of }

// Opens Ant.md in a pane of three rows.
fn open_among(files: [(Text, Text)], terms: List<Text> = []) -> Reader {
  library = library_of(files)
  var reader = Reader.new(Frozen.of(library), Visit { note: id_of(library, "Ant.md"), terms })
  reader.resize(40, 3)
  reader
}

fn Reader.carried_to(self, files: [(Text, Text)]) -> Reader {
  library = library_of(files)
  @carried_over(Frozen.of(library), id_of(library, "Ant.md"))
}

const six_rows = "- 0\n- 1\n- 2\n- 3\n- Bee\n- 5"

test "a page that reads as before keeps its place and its selection" {
  var reader = open_among([("Ant.md", "***\n{six_rows}"), ("Bee.md", "")])
  reader.select_next()
  text =
    each("***\n{six_rows}\n\n", "---\ntitle: Zed\n---\n___\n{six_rows.replace("Bee", "[[Bee]]")}")
  next = reader.carried_to([("Aa.md", ""), ("Ant.md", text), ("Bee.md", "New")])
  expect next.visit == Visit { ..reader.visit, note: next.visit.note }
  expect next.top_row() == 3 and selected_name(next) == "bee"
}

test "a selected mention that's now plain text is dropped, and the page doesn't move" {
  var reader = open_among([("Ant.md", six_rows), ("Bee.md", "")])
  reader.select_next()
  next = reader.carried_to([("Ant.md", six_rows)])
  expect reader.top_row() == 2 and next.top_row() == 2 and next.visit.selected is none
  expect next.visit.drift is :lost
}

test "any other page keeps its top and its link where it can, and knows if it has lost either" {
  var reader = open_among([("Ant.md", six_rows), ("Bee.md", "")])
  reader.select_next()
  (text, top, selected, is_lost) = each<(Text, Size, Size?, Bool)>(
    ("{six_rows}\n- 6", 2, 4, false),
    (six_rows.replace("5", "6"), 2, 4, false),
    (six_rows.replace("- 5", "> - 5"), 2, 4, false),
    (six_rows.replace("- 5", "1. 5"), 2, 4, false),
    ("word ".repeat(40) + "\n{six_rows}", 7, 5, false),
    ("- 0\n- 1\n- 2\n- Bee", 1, 3, false),
    // The link has changed, or no longer fits under the top.
    ("- a\n" + six_rows.replace("Bee", "Bee!"), 3, none, true),
    (six_rows.replace("3", "3\n- a"), 2, none, true),
    // The top has changed, so the page stays as many rows down as it can.
    (six_rows.replace("2", "b"), 2, 4, true),
    ("- a\n- a\n" + six_rows.replace("2", "b"), 4, 6, true),
    ("- a\n".repeat(9), 2, none, true),
    ("- a\n".repeat(4), 1, none, true),
    ("", 0, none, true),
  )
  next = reader.carried_to([("Ant.md", text), ("Bee.md", "")])
  expect next.top_row() == top and next.visit.selected?.line == selected
  expect (next.visit.drift is :lost) == is_lost
}

test "a page reads differently if what it embeds does" {
  var reader = open_among([("Ant.md", "![[Bee]]"), ("Bee.md", "One\n# Two\n[[x]]\n# End")])
  reader.select_next()
  reader.select_next()
  other = each(("Bee.md", "One\n# Two\n[[y]]\n# End"), ("Cow.md", "One\n# Two\n[[x]]\n# End"))
  expect selected_name(reader) == "x"
  expect reader.carried_to([("Ant.md", "![[Bee]]"), other]).visit.selected is none
}

// Each word is a list item.
fn items(words: Str) -> Text { words.words().map(word => "- {word}\n").join("") }

test "of paragraphs that are alike it takes the nearest, and keeps the link with its top" {
  var reader = open_among([("Ant.md", items("0 1 2 3 top [[x]] 6 7 8"))])
  reader.scroll_by(4)
  reader.select_next()
  (words, top, selected) = each(
    ("top [[x]] 0 1 2 top [[x]] 7 8", 5, 6),
    ("0 1 2 top [[x]] 5 6 top [[x]] 9", 3, 4),
    ("0 1 2 3 4 [[x]] 6 7 top [[x]] [[x]]", 8, 9),
    ("0 1 2 3 top 5 6 7 top [[x]] 10", 8, 9),
  )
  next = reader.carried_to([("Ant.md", items(words))])
  expect next.top_row() == top and next.visit.selected?.line == selected
  expect next.visit.drift is :nothing
}

test "a blank row, or a later row of a paragraph, stays at the top" {
  text = "a\n\n{"word ".repeat(40)}\n\nb\n\nc"
  var reader = open_among([("Ant.md", text)])
  rows = each(1, 2, 4, 7)
  reader.scroll_by(rows)
  next = reader.carried_to([("Ant.md", "New\n\nNew\n\n{text}")])
  expect next.top_row() == rows + 4 and next.visit.drift is :nothing
}

test "a page at its top stays there, and has lost my text once that's out of view" {
  reader = open_among([("Ant.md", items("0 1 2 3"))])
  lowered = reader.carried_to([("Ant.md", items("a 0 1 2 3"))])
  expect lowered.top_row() == 0 and lowered.visit.drift is not :lost

  // It hasn't been shown, so my text is still 0, and not a.
  next = lowered.carried_to([("Ant.md", items(each("a b c 0 1", "a 1 2 3")))])
  expect next.top_row() == 0 and next.visit.drift is :lost
}

test "the current match keeps to its block, or else there's none" {
  var reader = open_among([("Ant.md", "- yak\n- a yak, a yak\n- a yak, a yak")], ["yak"])
  reader.go_to_match(4)
  (text, current) = each<(Str, Size?)>(
    ("- yak yak\n- a yak, a yak\n- b\n- a yak, a yak\n- yak", 5),
    ("- a yak, a yak\n- a yak, a yak", 3),
    ("- yak\n- a yak, a yak\n- b yak, b yak", none),
    ("- none", none),
  )
  next = reader.carried_to([("Ant.md", text)])
  expect next.visit.current_match == current and next.matches.size == text.count("yak")
}

test "the side pane's selection keeps to its sentence, or else goes to the first" {
  var reader = open_among([("Ant.md", ""), ("Cow.md", "See [[Ant]]. Or [[Ant]]. An ant.")])
  reader.switch_pane()
  reader.move_among_backlinks(1)
  (text, entry) = each(
    ("See [[Ant]]. Or [[Ant]]. An ant.", 2),
    ("Or [[Ant]].", 1),
    ("Or Ant. See [[Ant]]. And [[Ant]].", 3),
    ("See [[Ant]].", 0),
  )
  next = reader.carried_to([("Ant.md", ""), ("Bee.md", "Or [[Ant]]."), ("Cow.md", text)])
  expect next.visit.pane is :side and next.visit.backlink == entry
}

test "a side pane that's at its top stays there, unless it has the keys" {
  var reader = open_among([("Ant.md", ""), ("Cow.md", "[[Ant]]")])
  files: List<(Text, Text)> = [("Ant.md", ""), ("Bee.md", "[[Ant]]"), ("Cow.md", "[[Ant]]")]
  expect reader.carried_to(files).visit.backlink == 0
  reader.switch_pane()
  expect reader.carried_to(files).visit.backlink == 1
}
