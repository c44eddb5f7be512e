import ./samples { id_of, library_of }

// Opens a note of ten rows, in a pane of three.
fn open() -> Reader {
  text = "- [[w]] 0\n- 1\n- 2\n- 3\n- [[x]] Bee\n- 5\n- ![[Bee]]\n- 8\n- 9"
  library = library_of([("Ant.md", text), ("Bee.md", "- [[z]]")])
  var reader = Reader.new(Frozen.of(library), Visit { note: 0 })
  reader.resize(40, 3)
  reader
}

fn selected_name(reader: Reader) -> Text? { reader.selected_reference()?.name }

test "scrolling stops at both ends" {
  var reader = open()
  reader.scroll_by(-1)
  expect reader.top_row() == 0
  reader.scroll_by(100)
  expect reader.rows.size == 10 and reader.top_row() == 7
}

test "the selection goes through links, mentions and what's embedded, and stays in view" {
  var reader = open()
  for (name, top) in [("w", 0), ("x", 2), ("bee", 2), ("bee", 4), ("z", 5), ("z", 5)] {
    reader.select_next()
    expect selected_name(reader) == name and reader.top_row() == top
  }

  for (name, top) in [("bee", 5), ("bee", 4), ("x", 4), ("w", 0), ("w", 0)] {
    reader.select_previous()
    expect selected_name(reader) == name and reader.top_row() == top
  }
}

test "a selection that's scrolled away is dropped, and the next starts in view" {
  var reader = open()
  reader.select_next()
  reader.scroll_by(3)
  expect reader.selected_reference() is none
  reader.select_previous()
  expect selected_name(reader) == "bee" and reader.top_row() == 3
}

test "a resize keeps the same text at the top" {
  var reader = open()
  reader.show_block(4)
  reader.resize(4, 3)
  expect reader.rows.size > 10 and reader.rows[reader.top_row()].line == 4
}

test "an empty note can be scrolled and searched" {
  var reader = Reader.new(Frozen.of(library_of([("a.md", "")])), Visit { note: 0 })
  reader.resize(40, 3)
  reader.scroll_by(1)
  reader.select_next()
  reader.select_previous()
  expect reader.visit == Visit { note: 0 }
}

// Opens Ant.md in a pane of three rows.
fn open_among(files: [(Str, Str)], terms: List<Text> = []) -> Reader {
  library = library_of(files)
  var reader = Reader.new(Frozen.of(library), Visit { note: id_of(library, "Ant.md"), terms })
  reader.resize(40, 3)
  reader
}

fn Reader.carried_to(self, files: [(Str, Str)]) -> Reader {
  library = library_of(files)
  @carried_over(Frozen.of(library), id_of(library, "Ant.md"))
}

const six_rows = "- 0\n- 1\n- 2\n- 3\n- Bee\n- 5"

test "a page that reads as before keeps its place and its selection" {
  var reader = open_among([("Ant.md", "***\n{six_rows}"), ("Bee.md", "")])
  reader.select_next()
  text =
    each("***\n{six_rows}\n\n", "---\ntitle: Zed\n---\n___\n{six_rows.replace("Bee", "[[Bee]]")}")
  next = reader.carried_to([("Aa.md", ""), ("Ant.md", text), ("Bee.md", "New")])
  expect next.visit == Visit { ..reader.visit, note: next.visit.note }
  expect next.top_row() == 3 and selected_name(next) == "bee"
}

test "a selected mention that's now plain text is dropped, and the page doesn't move" {
  var reader = open_among([("Ant.md", six_rows), ("Bee.md", "")])
  reader.select_next()
  next = reader.carried_to([("Ant.md", six_rows)])
  expect reader.top_row() == 2 and next.top_row() == 2 and next.visit.selected is none
}

test "any other page stays as many rows from the top as it can, with no link selected" {
  var reader = open_among([("Ant.md", six_rows), ("Bee.md", "")])
  reader.select_next()
  (text, top) = each(
    ("{six_rows}\n- 6", 2),
    (six_rows.replace("5", "6"), 2),
    (six_rows.replace("- 5", "> - 5"), 2),
    (six_rows.replace("- 5", "1. 5"), 2),
    ("word ".repeat(40) + "\n{six_rows}", 2),
    ("- 0\n- 1\n- 2\n- Bee", 1),
    ("", 0),
  )
  next = reader.carried_to([("Ant.md", text), ("Bee.md", "")])
  expect next.top_row() == top and next.visit.selected is none
}

test "a page reads differently if what it embeds does" {
  var reader = open_among([("Ant.md", "![[Bee]]"), ("Bee.md", "One\n# Two\nThree")])
  reader.select_next()
  other = each(("Bee.md", "One\n# Two\nFour"), ("Cow.md", "One\n# Two\nThree"))
  expect reader.carried_to([("Ant.md", "![[Bee]]"), other]).visit.selected is none
}

test "the current match keeps to its block, or else there's none" {
  var reader = open_among([("Ant.md", "- yak\n- a yak, a yak\n- a yak, a yak")], ["yak"])
  reader.go_to_match(4)
  (text, current) = each<(Str, Size?)>(
    ("- yak yak\n- a yak, a yak\n- b\n- a yak, a yak\n- yak", 5),
    ("- a yak, a yak\n- a yak, a yak", 3),
    ("- yak\n- a yak, a yak\n- b yak, b yak", none),
    ("- none", none),
  )
  next = reader.carried_to([("Ant.md", text)])
  expect next.visit.current_match == current and next.matches.size == text.count("yak")
}

test "the side pane's selection keeps to its sentence, or else goes to the first" {
  var reader = open_among([("Ant.md", ""), ("Cow.md", "See [[Ant]]. Or [[Ant]]. An ant.")])
  reader.switch_pane()
  reader.move_among_backlinks(1)
  (text, entry) = each(
    ("See [[Ant]]. Or [[Ant]]. An ant.", 2),
    ("Or [[Ant]].", 1),
    ("Or Ant. See [[Ant]]. And [[Ant]].", 3),
    ("See [[Ant]].", 0),
  )
  next = reader.carried_to([("Ant.md", ""), ("Bee.md", "Or [[Ant]]."), ("Cow.md", text)])
  expect next.visit.pane is :side and next.visit.backlink == entry
}

test "a side pane that's at its top stays there, unless it has the keys" {
  var reader = open_among([("Ant.md", ""), ("Cow.md", "[[Ant]]")])
  files: List<(Str, Str)> = [("Ant.md", ""), ("Bee.md", "[[Ant]]"), ("Cow.md", "[[Ant]]")]
  expect reader.carried_to(files).visit.backlink == 0
  reader.switch_pane()
  expect reader.carried_to(files).visit.backlink == 1
}
