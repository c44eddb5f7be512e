// What r keeps and what it brings up to date. Its message is tested in reading_message.tests, and
// my place in a note in reader_place.tests.
import extra/tui { Run }
import /test/key_codes { clear, down, end, escape }
import ./app { App }
import ./driver { Driver }
import ./samples { changing_notes }
import ./screens { list_rows, message, side_rows, tag_rows }

test "r with nothing changed keeps the selected link, and is only a letter in the filter" {
  var driver = Driver.new(changing_notes())
  _ = driver.press("{down}\rn")
  driver.files["Deploys.md"] = "#ops\n\nShip small changes."
  expect message(driver.press("r")) == "Read again: nothing has changed"
  expect driver.highlighted() == "Ann"

  driver.files["Bee.md"] = ""
  expect driver.press("/r").contains(" of 3") and driver.app.finder.query == "r"
}

test "r is only a letter in the search, and does nothing in a dialog" {
  var driver = Driver.new([("a.md", "[[b]]"), ("x/b.md", ""), ("y/b.md", "")])
  driver.files["c.md"] = ""
  _ = driver.press(each("s", "\rs", "?", "\rt", "\rn\r") + "r")
  expect driver.app.library.notes.size == 3
  expect driver.app.search.typed == if driver.app.is_searching { "r" } else { "" }
}

test "if the folder can't be read, or has no notes, r keeps all that I had" {
  var driver = Driver.new(changing_notes())
  (before, files) = (driver.press("{down}\rn"), driver.files)
  (has_moved, problems, expected) = each<(Bool, List<Text>, Str)>(
    (true, [], "The folder can't be read: no such file or folder"),
    (false, [], "The folder has no notes now"),
    (false, ["a.md: it's locked"], "The folder has no notes now. 1 left out. a.md: it's locked"),
  )
  (driver.has_moved, driver.files, driver.problems) = (has_moved, Map(), problems)
  screen = driver.press("r")
  expect message(screen) == expected and screen.lines()[..23] == before.lines()[..23]
  expect driver.press("\r").contains("Ann reads the ledger.") and driver.app.problems.is_empty()

  (driver.has_moved, driver.files, driver.problems) = (false, files, [])
  expect message(driver.press("r")) == "Read again: nothing has changed"
}

test "after r, the list keeps its selected file, and a tag that has gone gives way to all notes" {
  var driver = Driver.new(changing_notes())
  _ = driver.press(down + down)
  driver.files["Aardvark.md"] = ""
  expect driver.press("r").contains("Notes: 4 of 4")
  expect driver.highlighted() == "Deploys  Deploys.md"

  expect driver.press("t{down}\r").contains("Notes in #ops: 1 of 4")
  driver.files["Deploys.md"] = "Ship small changes."
  screen = driver.press("r")
  expect screen.contains("Notes: 4 of 4") and not screen.contains("#ops")
  expect list_rows(screen).size == 4 and driver.highlighted() == "Deploys  Deploys.md"
}

test "after r, a list that was scrolled far shows all that's left of it" {
  files = List.filled_by(100, n => ("{n}.md", "#t{n}"))
  var driver = Driver.new(files)
  _ = driver.press(each(end, "t{end}"))
  driver.files.retain((path, _) => path is "1.md" | "2.md")
  screen = driver.press("r")
  expect list_rows(screen) == ["1  1.md", "2  2.md"] and tag_rows(screen).size == 3
}

test "after r, a new note is mentioned in the open one, and found by the search's query" {
  var driver = Driver.new(changing_notes())
  expect driver.press("{down}\rsplanet").contains("No results.")
  driver.files["Mercury.md"] = "A small planet."
  screen = driver.press("{escape}r")
  expect message(screen) == "Read again: 1 new, 0 changed, 0 gone" and screen.contains("╭ Apollo")
  _ = driver.press("nn")
  expect driver.highlighted() == "Mercury"
  expect driver.app.reader?.selected_reference()?.kind == :mention

  results = driver.press("s")
  expect results.contains("│ planet") and results.contains("1 result in 1 note")
}

test "after r, the search keeps its selected result only if nothing has changed" {
  var driver = Driver.new(changing_notes())
  _ = driver.press("sann{down}{escape}rs")
  expect driver.app.search.selected == 1
  driver.files["Deploys.md"] = ""
  expect driver.press("{escape}rs").contains("2 results in 2 notes")
  expect driver.app.search.selected == 0
}

test "the side pane stays as it is until r" {
  var driver = Driver.new(changing_notes())
  before = driver.press("\r")
  expect before.contains("Links (1)")
  driver.files["Deploys.md"] = "#ops\n\nShip small changes.\n\nTell [[Ann]]."
  expect driver.press("j") == before

  screen = driver.press("r")
  expect message(screen) == "Read again: 0 new, 1 changed, 0 gone" and screen.contains("Links (2)")
  expect side_rows(screen)[1..5] == ["Apollo", "Ask Ann about Mercury.", "Deploys", "Tell Ann."]
}

test "after r, the open note is the same file under a new title" {
  var driver = Driver.new(changing_notes())
  _ = driver.press("\r")
  driver.files["Ann.md"] = "# Okafor\nAnn reads the ledger."
  screen = driver.press("r")
  expect screen.contains("╭ Okafor") and screen.contains("Links (1)")
  expect side_rows(screen)[1..3] == ["Apollo", "Ask Ann about Mercury."]
  expect list_rows(driver.press(escape))
    == ["Apollo  Apollo.md", "Deploys  Deploys.md", "Okafor  Ann.md"]
}

test "if the open note's file has gone, the list is shown, and the message names it" {
  var driver = Driver.new(changing_notes())
  _ = driver.press(each("\r", "\r{escape}"))
  driver.files["Bea.md"] = driver.files.swap_remove("Ann.md") else panic("it's there")
  screen = driver.press("r")
  expect list_rows(screen) == ["Apollo  Apollo.md", "Bea  Bea.md", "Deploys  Deploys.md"]
  expect message(screen) == "Read again: 1 new, 0 changed, 1 gone. Ann.md has gone."
  expect driver.press(escape).contains("Notes: 3 of 3")
  expect driver.press("\r").starts_with(" Apollo\n")
}

test "after r, the trail follows its files, and keeps each step's selection and matches" {
  var driver = Driver.new(changing_notes())
  _ = driver.press("sa{down}\r]n")
  matches = driver.matches()
  expect driver.press("\r/dep\rb").starts_with(" Apollo › Ann › Deploys\n╭ Ann")
  driver.files["Aardvark.md"] = ""
  driver.files["Deploys.md"] = "# Abc"
  expect driver.press("r").starts_with(" Apollo › Ann › Abc\n╭ Ann")
  expect driver.press("b").contains("╭ Apollo") and driver.highlighted() == "Ann"
  expect driver.matches() == matches and matches.has("[A]")
  expect driver.press("ff").contains("╭ Abc")
}

test "r drops the steps whose files have gone, and the nearest stands in for the open one" {
  var driver = Driver.new(changing_notes())
  expect driver.press("\r/apo\r/dep\rb").starts_with(" Ann › Apollo › Deploys\n╭ Apollo")
  (gone, keys, top) = each<(List<Text>, Str, Str)>(
    (["Ann.md"], "b", " Apollo › Deploys\n╭ Apollo"),
    (["Deploys.md"], "f", " Ann › Apollo\n╭ Apollo"),
    (["Apollo.md"], escape, " Ann › Deploys\n╭ Ann"),
    (["Apollo.md"], "\r", " Ann › Deploys\n╭ Deploys"),
    (["Ann.md", "Apollo.md"], escape, " Deploys\n╭ Deploys"),
  )
  driver.files.retain((path, _) => not gone.has(path))
  expect driver.press("r{keys}").starts_with(top)
}

table File | path: Str {
  ant      | "Ant.md"
  bee      | "Bee.md"
  cow      | "x/Cow.md"
  twin     | "y/Cow.md"
}

table Piece | text: Str {
  title     | "# Cow"
  section   | "## Far\nAn ant. A bee."
  links     | "[[Bee#Far]] and [[Cow]] #a/b"
  embeds    | "![[Ant]] ![[Bee#Far]]"
  long      | "- a cow\n- 1\n- [[Ant]]\n- 3\n- 4\n- 5\n- a bee\n- 7\n- 8\n- 9 #c"
}

table Keys   | typed: Str {
  open       | "\r"
  follow     | "n\r"
  select     | "p"
  scroll     | " "
  side       | "\tj"
  back       | "b"
  leave      | escape
  tag        | "t{down}\r"
  find       | "/{clear}o{down}\r"
  search     | "s{clear}a{down}\r"
  next_match | "]"
}

type Action = press(Keys) | save(File, Piece, Piece?) | remove(File)

// All but the trail's row and the footer.
fn panes_after(edit driver: Driver, keys: Str) -> List<List<Run>> {
  _ = driver.press(keys)
  driver.frame().runs()[1..11]
}

fn route(app: App) -> List<Text> {
  current = app.reader?.visit else return []
  app.trail.visits(current).map(visit => app.library.notes[visit.note].path)
}

// Presses r, and compares all that there is with a fresh start.
fn check_reading(edit driver: Driver) {
  before = driver.app
  screen = driver.press("r")
  app = driver.app
  if driver.files.is_empty() {
    expect screen.contains("no notes") and app.library.notes == before.library.notes
    expect app.reader?.visit == before.reader?.visit and app.trail == before.trail
    return
  }

  var fresh = Driver.new(driver.files.map((path, text) => (path, text)), (80, 12))
  fresh.app.finder.set_filter(fresh.app.library.notes, before.finder.query, app.finder.tag_row)
  fresh.app.search.set_typed(before.search.typed)
  expect app.finder.tags == fresh.app.finder.tags and app.finder.matches == fresh.app.finder.matches
  expect app.search.results == fresh.app.search.results
  expect route(app) == route(before).filter(path => driver.files.has(path))

  // Every step of the trail can be shown and used, and every note opens as it would afresh.
  var walker = copy driver
  walker.app.dismiss_message()  // A key would, and a long one covers part of the panes.
  if walker.app.screen is not :reader {
    walker.app.screen = if app.reader is none { :finder } else { :reader }
  }

  for keys in ["f", "b"] { _ = walker.press("{keys}][np".repeat(route(app).size)) }
  for id in 0..driver.files.size {
    walker.app.open(id)
    fresh.app.open(id)
    expect panes_after(edit walker, "") == panes_after(edit fresh, "")
    expect panes_after(edit walker, end) == panes_after(edit fresh, end)
  }
}

test "whatever was done and has changed, r gives what a fresh start would" (
  rounds: List<List<Action>>,
) {
  pieces = Piece.all.map(piece => piece.text)
  texts = File.all.map(file => pieces[Int(file)..].join("\n\n"))
  var driver = Driver.new(File.all.map(file => (file.path, texts[Int(file)])), (80, 12))
  _ = driver.press("\rn")
  for actions in rounds.first_items(3) {
    for action in actions.first_items(10) {
      match action {
        :press(keys) => {
          _ = driver.press(keys.typed)
          is_typing = driver.app.is_searching or driver.session.focused_name() == "filter"
          if is_typing or driver.app.choice is not none or driver.app.trail_row is not none {
            _ = driver.press(escape)
          }
        }
        :save(file, first, second) =>
          driver.files[file.path] = "{first.text}\n\n{second?.text else ""}"
        :remove(file) => _ = driver.files.swap_remove(file.path)
      }
    }

    check_reading(edit driver)
  }
}
