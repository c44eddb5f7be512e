import ./samples { library_of }

// Opens a note of ten rows, in a pane of three.
fn open() -> Reader {
  text = "- [[w]] 0\n- 1\n- 2\n- 3\n- [[x]] Bee\n- 5\n- ![[Bee]]\n- 8\n- 9"
  library = library_of([("Ant.md", text), ("Bee.md", "- [[z]]")])
  var reader = Reader.new(Frozen.of(library), Visit { note: 0 })
  reader.resize(40, 3)
  reader
}

fn selected_name(reader: Reader) -> Text? { reader.selected_reference()?.name }

test "scrolling stops at both ends" {
  var reader = open()
  reader.scroll_by(-1)
  expect reader.top_row() == 0
  reader.scroll_by(100)
  expect reader.rows.size == 10 and reader.top_row() == 7
}

test "the selection goes through links, mentions and what's embedded, and stays in view" {
  var reader = open()
  for (name, top) in [("w", 0), ("x", 2), ("bee", 2), ("bee", 4), ("z", 5), ("z", 5)] {
    reader.select_next()
    expect selected_name(reader) == name and reader.top_row() == top
  }

  for (name, top) in [("bee", 5), ("bee", 4), ("x", 4), ("w", 0), ("w", 0)] {
    reader.select_previous()
    expect selected_name(reader) == name and reader.top_row() == top
  }
}

test "a selection that's scrolled away is dropped, and the next starts in view" {
  var reader = open()
  reader.select_next()
  reader.scroll_by(3)
  expect reader.selected_reference() is none
  reader.select_previous()
  expect selected_name(reader) == "bee" and reader.top_row() == 3
}

test "a resize keeps the same text at the top" {
  var reader = open()
  reader.show_block(4)
  reader.resize(4, 3)
  expect reader.rows.size > 10 and reader.rows[reader.top_row()].line == 4
}

test "an empty note can be scrolled and searched" {
  var reader = Reader.new(Frozen.of(library_of([("a.md", "")])), Visit { note: 0 })
  reader.resize(40, 3)
  reader.scroll_by(1)
  reader.select_next()
  reader.select_previous()
  expect reader.visit == Visit { note: 0 }
}
