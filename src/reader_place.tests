import /test/key_codes { down, end, escape, home }
import ./driver { Driver, leave_log }
import ./samples { entries, id_of, library_of, link_to_ann, log_of }
import ./screens { message, page_text }

// Opens Ant.md in a pane of three rows.
fn open_among(files: [(Text, Text)], terms: List<Text> = []) -> Reader {
  library = library_of(files)
  var reader = Reader.new(Frozen.of(library), Visit { note: id_of(library, "Ant.md"), terms })
  reader.resize(40, 3)
  reader
}

fn Reader.carried_to(self, files: [(Text, Text)]) -> Reader {
  library = library_of(files)
  @carried_over(Frozen.of(library), id_of(library, "Ant.md"))
}

const six_rows = "- 0\n- 1\n- 2\n- 3\n- Bee\n- 5"

test "a page that reads as before keeps its place and its selection" {
  var reader = open_among([("Ant.md", "***\n{six_rows}"), ("Bee.md", "")])
  reader.select_next()
  text =
    each("***\n{six_rows}\n\n", "---\ntitle: Zed\n---\n___\n{six_rows.replace("Bee", "[[Bee]]")}")
  next = reader.carried_to([("Aa.md", ""), ("Ant.md", text), ("Bee.md", "New")])
  expect next.visit == Visit { ..reader.visit, note: next.visit.note }
  expect next.top_row() == 3 and selected_name(next) == "bee"
}

test "a selected mention that's now plain text is dropped, and the page doesn't move" {
  var reader = open_among([("Ant.md", six_rows), ("Bee.md", "")])
  reader.select_next()
  next = reader.carried_to([("Ant.md", six_rows)])
  expect reader.top_row() == 2 and next.top_row() == 2 and next.visit.selected is none
  expect next.visit.drift is :lost
}

test "a changed page keeps its top and its link where it can, and knows if it has lost either" {
  var reader = open_among([("Ant.md", six_rows), ("Bee.md", "")])
  reader.select_next()
  (text, top, selected, is_lost) = each<(Text, Size, Size?, Bool)>(
    ("{six_rows}\n- 6", 2, 4, false),
    (six_rows.replace("5", "6"), 2, 4, false),
    (six_rows.replace("- 5", "> - 5"), 2, 4, false),
    (six_rows.replace("- 5", "1. 5"), 2, 4, false),
    ("word ".repeat(40) + "\n{six_rows}", 7, 5, false),
    ("- 0\n- 1\n- 2\n- Bee", 1, 3, false),
    // The link has changed, or no longer fits under the top.
    ("- a\n" + six_rows.replace("Bee", "Bee!"), 3, none, true),
    (six_rows.replace("3", "3\n- a"), 2, none, true),
    // The top has changed, so the page stays as many rows down as it can.
    (six_rows.replace("2", "b"), 2, 4, true),
    ("- a\n- a\n" + six_rows.replace("2", "b"), 4, 6, true),
    ("- a\n".repeat(9), 2, none, true),
    ("- a\n".repeat(4), 1, none, true),
    ("", 0, none, true),
  )
  next = reader.carried_to([("Ant.md", text), ("Bee.md", "")])
  expect next.top_row() == top and next.visit.selected?.line == selected
  expect (next.visit.drift is :lost) == is_lost
}

test "a page reads differently if what it embeds does" {
  var reader = open_among([("Ant.md", "![[Bee]]"), ("Bee.md", "One\n# Two\n[[x]]\n# End")])
  reader.select_next()
  reader.select_next()
  other = each(("Bee.md", "One\n# Two\n[[y]]\n# End"), ("Cow.md", "One\n# Two\n[[x]]\n# End"))
  expect selected_name(reader) == "x"
  expect reader.carried_to([("Ant.md", "![[Bee]]"), other]).visit.selected is none
}

// Each word is a list item.
fn items(words: Str) -> Text { words.words().map(word => "- {word}\n").join("") }

test "of paragraphs that are alike, the nearest is the top, and the link keeps with it" {
  var reader = open_among([("Ant.md", items("0 1 2 3 top [[x]] 6 7 8"))])
  reader.scroll_by(4)
  reader.select_next()
  (words, top, selected) = each(
    ("top [[x]] 0 1 2 top [[x]] 7 8", 5, 6),
    ("0 1 2 top [[x]] 5 6 top [[x]] 9", 3, 4),
    ("0 1 2 3 4 [[x]] 6 7 top [[x]] [[x]]", 8, 9),
    ("0 1 2 3 top 5 6 7 top [[x]] 10", 8, 9),
  )
  next = reader.carried_to([("Ant.md", items(words))])
  expect next.top_row() == top and next.visit.selected?.line == selected
  expect next.visit.drift is :nothing
}

test "a blank row, or a later row of a paragraph, stays at the top" {
  text = "a\n\n{"word ".repeat(40)}\n\nb\n\nc"
  var reader = open_among([("Ant.md", text)])
  rows = each(1, 2, 4, 7)
  reader.scroll_by(rows)
  next = reader.carried_to([("Ant.md", "New\n\nNew\n\n{text}")])
  expect next.top_row() == rows + 4 and next.visit.drift is :nothing
}

test "a page at its top stays there, and has lost my text once that's out of view" {
  reader = open_among([("Ant.md", items("0 1 2 3"))])
  lowered = reader.carried_to([("Ant.md", items("a 0 1 2 3"))])
  expect lowered.top_row() == 0 and lowered.visit.drift is not :lost

  // It hasn't been shown, so my text is still 0, and not a.
  next = lowered.carried_to([("Ant.md", items(each("a b c 0 1", "a 1 2 3")))])
  expect next.top_row() == 0 and next.visit.drift is :lost
}

test "the current match keeps to its block, or else there's none" {
  var reader = open_among([("Ant.md", "- yak\n- a yak, a yak\n- a yak, a yak")], ["yak"])
  reader.go_to_match(4)
  (text, current) = each<(Str, Size?)>(
    ("- yak yak\n- a yak, a yak\n- b\n- a yak, a yak\n- yak", 5),
    ("- a yak, a yak\n- a yak, a yak", 3),
    ("- yak\n- a yak, a yak\n- b yak, b yak", none),
    ("- none", none),
  )
  next = reader.carried_to([("Ant.md", text)])
  expect next.visit.current_match == current and next.matches.size == text.count("yak")
}

test "the side pane's selection keeps to its sentence, or else goes to the first" {
  var reader = open_among([("Ant.md", ""), ("Cow.md", "See [[Ant]]. Or [[Ant]]. An ant.")])
  reader.switch_pane()
  reader.move_among_backlinks(1)
  (text, entry) = each(
    ("See [[Ant]]. Or [[Ant]]. An ant.", 2),
    ("Or [[Ant]].", 1),
    ("Or Ant. See [[Ant]]. And [[Ant]].", 3),
    ("See [[Ant]].", 0),
  )
  next = reader.carried_to([("Ant.md", ""), ("Bee.md", "Or [[Ant]]."), ("Cow.md", text)])
  expect next.visit.pane is :side and next.visit.backlink == entry
}

test "a side pane that's at its top stays there, unless it has the keys" {
  var reader = open_among([("Ant.md", ""), ("Cow.md", "[[Ant]]")])
  files: List<(Text, Text)> = [("Ant.md", ""), ("Bee.md", "[[Ant]]"), ("Cow.md", "[[Ant]]")]
  expect reader.carried_to(files).visit.backlink == 0
  reader.switch_pane()
  expect reader.carried_to(files).visit.backlink == 1
}

test "after r, the open note keeps its paragraph at the top, or else as many rows as it can" {
  var driver = Driver.new([("Log.md", log_of(500)), ("Zed.md", "")])
  expect driver.press("\r" + " ".repeat(20) + "j".repeat(18)).lines()[2].contains("Entry 200.")
  driver.files["Log.md"] = log_of(501)
  expect driver.press("r").lines()[2].contains("Entry 200.")
  expect driver.press(end).contains("Entry 501.")
  driver.files["Log.md"] = log_of(3)
  expect page_text(driver.press("r")) == ["Entry 1.", "Entry 2.", "Entry 3."]
}

test "a step of the trail keeps its top, even if r is typed before the last note is drawn" {
  var driver = Driver.new([("Log.md", log_of(500)), ("Zed.md", "")])
  expect driver.press("\r j").lines()[2].contains("Entry 11.")
  driver.files["Log.md"] = "New.\n\n" + log_of(500)
  keys = each("/zed\rrb", "/zed\rbr", "/zed\r{escape}r{escape}b")
  expect driver.press(keys).lines()[2].contains("Entry 11.")
}

fn added(count: Size) -> List<Text> { List.filled_by(count, n => "New {n + 1}.") }

test "going back after r finds my paragraph and my link, and so does the open note" {
  var driver = leave_log()
  for keys in ["rb", "r"] {
    driver.files["Log.md"] = (added(20) + [driver.files["Log.md"]]).join("\n\n")
    screen = driver.press(keys)
    expect screen.lines()[2].contains("Entry 50 Ann.") and not screen.contains("Log has changed")
    expect driver.selected_row() == "Entry 50 Ann."
  }

  driver.files["Log.md"] = "Newest.\n\n" + driver.files["Log.md"]
  screen = driver.press("{home}r")
  expect screen.lines()[2].contains("Newest.") and not screen.contains("Log has changed")
}

test "a step whose paragraph has gone says so, once, when it's next shown" {
  var driver = leave_log()
  driver.files["Log.md"] = driver.files["Log.md"].replace("Entry 50 [[Ann]].\n\n", "")
  expect message(driver.press("r")) == "Read again: 0 new, 1 changed, 0 gone"
  driver.files["Ann.md"] = "Hello.\n\nAgain."
  screen = driver.press(each("b", "rb", "t{home}\r"))
  expect screen.lines()[2].contains("Entry 51 Ann.") and driver.highlighted() == ""
  expect message(screen) == "Log has changed."
  expect not driver.press("fb").contains("changed")
}

type EditKind = insert | insert_long | delete | reword | move_to_end
data Edit { kind: EditKind, at: u8 }

// No two paragraphs are alike, before or after.
fn Edit.apply(self, edit paragraphs: List<Text>, name: Str) {
  at = @at % paragraphs.size
  match @kind {
    :insert => paragraphs.insert(at, "New {name}.")
    :insert_long => paragraphs.insert(at, "Long {name}{" word".repeat(60)}.")
    :delete => _ = paragraphs.remove(at)
    :reword => paragraphs[at] = "Reworded {name} [[Ann]]."
    :move_to_end => paragraphs.push(paragraphs.remove(at))
  }
}

test "however a note is edited, I'm back at my text and my link, or am told that it has changed" (
  scrolled: u8,
  selections: u8,
  rounds: [[Edit?; 4]; 2],
  is_open: Bool,
) {
  var paragraphs = entries(20, link_to_ann)
  var driver = Driver.new([("Ann.md", "Hello."), ("Log.md", paragraphs.join("\n\n"))], (80, 12))
  left = page_text(driver.press("{down}\r{"j".repeat(scrolled % 24)}{"n".repeat(selections % 5)}"))
  (link, was_at_top) = (driver.selected_row(), driver.app.reader?.top_row() == 0)
  in_view = left.map(row => row.replace("Ann", "[[Ann]]")).join("\n\n")
  if not is_open { _ = driver.press("/ann\r") }

  var is_undisturbed = not was_at_top
  for round, edits in rounds {
    for index, change in edits {
      if change is some(given) { given.apply(edit paragraphs, "{round}-{index}") }
    }

    driver.files["Log.md"] = paragraphs.join("\n\n")
    if (driver.files["Log.md"].find_bytes(in_view) else 0) == 0 { is_undisturbed = false }
    _ = driver.press("r")
    if is_open { break }
  }

  screen = driver.press(if is_open { "" } else { "b" })
  (shown, is_told) = (page_text(screen), screen.contains("Log has changed."))
  has_stopped = driver.app.reader?.top_row() == 0 or screen.contains("100%")
  is_back =
    (shown[0] == left[0] or (has_stopped and shown.has(left[0]))) and driver.selected_row() == link
  expect is_back or is_told
  if was_at_top { expect driver.app.reader?.top_row() == 0 }

  // Edits that are all above or below what I had in view cost me nothing, away from the top.
  if is_undisturbed { expect is_back and not is_told }
}
