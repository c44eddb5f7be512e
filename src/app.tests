// Reads the folder again with r.
import extra/tui { Run }
import /test/key_codes { backspace, clear, down, end, escape, home }
import ./driver { Driver }
import ./samples { entries, link_to_ann, log_of }
import ./screens { footer, list_rows, message, page_text, side_rows, tag_rows }

fn start() -> Driver {
  Driver.new([
    ("Ann.md", "Ann reads the ledger."),
    ("Apollo.md", "Ask [[Ann]] about Mercury."),
    ("Deploys.md", "#ops\n\nShip small changes."),
  ])
}

test "r with nothing changed keeps the selected link, and is only a letter in the filter" {
  var driver = start()
  _ = driver.press("{down}\rn")
  driver.files["Deploys.md"] = "#ops\n\nShip small changes."
  expect message(driver.press("r")) == "Read again: nothing has changed"
  expect driver.highlighted() == "Ann"

  driver.files["Bee.md"] = ""
  expect driver.press("/r").contains(" of 3") and driver.app.finder.query == "r"
}

test "the side pane stays as it is until r" {
  var driver = start()
  before = driver.press("\r")
  expect before.contains("Links (1)")
  driver.files["Deploys.md"] = "#ops\n\nShip small changes.\n\nTell [[Ann]]."
  expect driver.press("j") == before

  screen = driver.press("r")
  expect message(screen) == "Read again: 0 new, 1 changed, 0 gone" and screen.contains("Links (2)")
  expect side_rows(screen)[1..5] == ["Apollo", "Ask Ann about Mercury.", "Deploys", "Tell Ann."]
}

test "a new note is mentioned in the open one, and found by the search's query" {
  var driver = start()
  expect driver.press("{down}\rsplanet").contains("No results.")
  driver.files["Mercury.md"] = "A small planet."
  screen = driver.press("{escape}r")
  expect message(screen) == "Read again: 1 new, 0 changed, 0 gone" and screen.contains("╭ Apollo")
  _ = driver.press("nn")
  expect driver.highlighted() == "Mercury"
  expect driver.app.reader?.selected_reference()?.kind == :mention

  results = driver.press("s")
  expect results.contains("│ planet") and results.contains("1 result in 1 note")
}

test "the list keeps its selected file, and a tag that has gone gives way to all notes" {
  var driver = start()
  _ = driver.press(down + down)
  driver.files["Aardvark.md"] = ""
  expect driver.press("r").contains("Notes: 4 of 4")
  expect driver.highlighted() == "Deploys  Deploys.md"

  expect driver.press("t{down}\r").contains("Notes in #ops: 1 of 4")
  driver.files["Deploys.md"] = "Ship small changes."
  screen = driver.press("r")
  expect screen.contains("Notes: 4 of 4") and not screen.contains("#ops")
  expect list_rows(screen).size == 4 and driver.highlighted() == "Deploys  Deploys.md"
}

test "the open note is the same file under a new title" {
  var driver = start()
  _ = driver.press("\r")
  driver.files["Ann.md"] = "# Okafor\nAnn reads the ledger."
  screen = driver.press("r")
  expect screen.contains("╭ Okafor") and screen.contains("Links (1)")
  expect side_rows(screen)[1..3] == ["Apollo", "Ask Ann about Mercury."]
  expect list_rows(driver.press(escape))
    == ["Apollo  Apollo.md", "Deploys  Deploys.md", "Okafor  Ann.md"]
}

test "if the open note's file has gone, the list is shown, and the message names it" {
  var driver = start()
  _ = driver.press(each("\r", "\r{escape}"))
  driver.files["Bea.md"] = driver.files.swap_remove("Ann.md") else panic("it's there")
  screen = driver.press("r")
  expect list_rows(screen) == ["Apollo  Apollo.md", "Bea  Bea.md", "Deploys  Deploys.md"]
  expect message(screen) == "Read again: 1 new, 0 changed, 1 gone. Ann.md has gone."
  expect driver.press(escape).contains("Notes: 3 of 3")
  expect driver.press("\r").starts_with(" Apollo\n")
}

test "the message names a file that has gone, however long its path" {
  path = "teams/platform/{"y".repeat(each(1, 30, 200))}/Quarterly-review.md"
  var driver = Driver.new([(path, ""), ("Zed.md", "")], (each(30, 80), 24))
  _ = driver.press("\r")
  _ = driver.files.swap_remove(path)
  screen = driver.press("r")
  expect screen.replace("\n", "").contains(path) and screen.contains("Notes: 1 of 1")
}

test "a page that has changed keeps its paragraph at the top, or else as many rows as it can" {
  var driver = Driver.new([("Log.md", log_of(500)), ("Zed.md", "")])
  expect driver.press("\r" + " ".repeat(20) + "j".repeat(18)).lines()[2].contains("Entry 200.")
  driver.files["Log.md"] = log_of(501)
  expect driver.press("r").lines()[2].contains("Entry 200.")
  expect driver.press(end).contains("Entry 501.")
  driver.files["Log.md"] = log_of(3)
  expect page_text(driver.press("r")) == ["Entry 1.", "Entry 2.", "Entry 3."]
}

test "a step of the trail does too, even if r is typed before the last note is drawn" {
  var driver = Driver.new([("Log.md", log_of(500)), ("Zed.md", "")])
  expect driver.press("\r j").lines()[2].contains("Entry 11.")
  driver.files["Log.md"] = "New.\n\n" + log_of(500)
  keys = each("/zed\rrb", "/zed\rbr", "/zed\r{escape}r{escape}b")
  expect driver.press(keys).lines()[2].contains("Entry 11.")
}

test "a list that was scrolled far shows all that's left of it" {
  files = List.filled_by(100, n => ("{n}.md", "#t{n}"))
  var driver = Driver.new(files)
  _ = driver.press(each(end, "t{end}"))
  driver.files.retain((path, _) => path is "1.md" | "2.md")
  screen = driver.press("r")
  expect list_rows(screen) == ["1  1.md", "2  2.md"] and tag_rows(screen).size == 3
}

test "if the folder can't be read, or has no notes, all is kept" {
  var driver = start()
  (before, files) = (driver.press("{down}\rn"), driver.files)
  (has_moved, problems, expected) = each<(Bool, List<Text>, Str)>(
    (true, [], "The folder can't be read: no such file or folder"),
    (false, [], "The folder has no notes now"),
    (false, ["a.md: it's locked"], "The folder has no notes now. 1 left out. a.md: it's locked"),
  )
  (driver.has_moved, driver.files, driver.problems) = (has_moved, Map(), problems)
  screen = driver.press("r")
  expect message(screen) == expected and screen.lines()[..23] == before.lines()[..23]
  expect driver.press("\r").contains("Ann reads the ledger.") and driver.app.problems.is_empty()

  (driver.has_moved, driver.files, driver.problems) = (false, files, [])
  expect message(driver.press("r")) == "Read again: nothing has changed"
}

test "the search keeps its selected result only if nothing has changed" {
  var driver = start()
  _ = driver.press("sann{down}{escape}rs")
  expect driver.app.search.selected == 1
  driver.files["Deploys.md"] = ""
  expect driver.press("{escape}rs").contains("2 results in 2 notes")
  expect driver.app.search.selected == 0
}

test "r is only a letter in the search, and does nothing in a dialog" {
  var driver = Driver.new([("a.md", "[[b]]"), ("x/b.md", ""), ("y/b.md", "")])
  driver.files["c.md"] = ""
  _ = driver.press(each("s", "\rs", "?", "\rt", "\rn\r") + "r")
  expect driver.app.library.notes.size == 3
  expect driver.app.search.typed == if driver.app.is_searching { "r" } else { "" }
}

test "what's left out is brought up to date, even if no note has changed" {
  var driver = start()
  driver.problems = ["Bee.md: access is denied"]
  screen = driver.press("r")
  expect screen.contains("1 left out") and screen.contains("Bee.md: access is denied")
  expect message(screen) == "Read again: nothing has changed. 1 file is left out."
  driver.problems = []
  expect not driver.press("r").contains("left out")
}

test "the trail follows its files, and keeps each step's selection and matches" {
  var driver = start()
  _ = driver.press("sa{down}\r]n")
  matches = driver.matches()
  expect driver.press("\r/dep\rb").starts_with(" Apollo › Ann › Deploys\n╭ Ann")
  driver.files["Aardvark.md"] = ""
  driver.files["Deploys.md"] = "# Abc"
  expect driver.press("r").starts_with(" Apollo › Ann › Abc\n╭ Ann")
  expect driver.press("b").contains("╭ Apollo") and driver.highlighted() == "Ann"
  expect driver.matches() == matches and matches.has("[A]")
  expect driver.press("ff").contains("╭ Abc")
}

test "steps whose files have gone are dropped, and the nearest stands in for the open one" {
  var driver = start()
  expect driver.press("\r/apo\r/dep\rb").starts_with(" Ann › Apollo › Deploys\n╭ Apollo")
  (gone, keys, top) = each<(List<Text>, Str, Str)>(
    (["Ann.md"], "b", " Apollo › Deploys\n╭ Apollo"),
    (["Deploys.md"], "f", " Ann › Apollo\n╭ Apollo"),
    (["Apollo.md"], escape, " Ann › Deploys\n╭ Ann"),
    (["Apollo.md"], "\r", " Ann › Deploys\n╭ Deploys"),
    (["Ann.md", "Apollo.md"], escape, " Deploys\n╭ Deploys"),
  )
  driver.files.retain((path, _) => not gone.has(path))
  expect driver.press("r{keys}").starts_with(top)
}

table File | path: Str {
  ant      | "Ant.md"
  bee      | "Bee.md"
  cow      | "x/Cow.md"
  twin     | "y/Cow.md"
}

table Piece | text: Str {
  title     | "# Cow"
  section   | "## Far\nAn ant. A bee."
  links     | "[[Bee#Far]] and [[Cow]] #a/b"
  embeds    | "![[Ant]] ![[Bee#Far]]"
  long      | "- a cow\n- 1\n- [[Ant]]\n- 3\n- 4\n- 5\n- a bee\n- 7\n- 8\n- 9 #c"
}

table Keys   | typed: Str {
  open       | "\r"
  follow     | "n\r"
  select     | "p"
  scroll     | " "
  side       | "\tj"
  back       | "b"
  leave      | escape
  tag        | "t{down}\r"
  find       | "/{clear}o{down}\r"
  search     | "s{clear}a{down}\r"
  next_match | "]"
}

type Action = press(Keys) | save(File, Piece, Piece?) | remove(File)

// All but the trail's row and the footer.
fn panes_after(edit driver: Driver, keys: Str) -> List<List<Run>> {
  _ = driver.press(keys)
  driver.frame().runs()[1..11]
}

fn route(app: App) -> List<Text> {
  current = app.reader?.visit else return []
  app.trail.visits(current).map(visit => app.library.notes[visit.note].path)
}

// Presses r, and compares all that there is with a fresh start.
fn check_reading(edit driver: Driver) {
  before = driver.app
  screen = driver.press("r")
  app = driver.app
  if driver.files.is_empty() {
    expect screen.contains("no notes") and app.library.notes == before.library.notes
    expect app.reader?.visit == before.reader?.visit and app.trail == before.trail
    return
  }

  var fresh = Driver.new(driver.files.map((path, text) => (path, text)), (80, 12))
  fresh.app.finder.set_filter(fresh.app.library.notes, before.finder.query, app.finder.tag_row)
  fresh.app.search.set_typed(before.search.typed)
  expect app.finder.tags == fresh.app.finder.tags and app.finder.matches == fresh.app.finder.matches
  expect app.search.results == fresh.app.search.results
  expect route(app) == route(before).filter(path => driver.files.has(path))

  // Every step of the trail can be shown and used, and every note opens as it would afresh.
  var walker = copy driver
  walker.app.dismiss_message()  // A key would, and a long one covers part of the panes.
  if walker.app.screen is not :reader {
    walker.app.screen = if app.reader is none { :finder } else { :reader }
  }

  for keys in ["f", "b"] { _ = walker.press("{keys}][np".repeat(route(app).size)) }
  for id in 0..driver.files.size {
    walker.app.open(id)
    fresh.app.open(id)
    expect panes_after(edit walker, "") == panes_after(edit fresh, "")
    expect panes_after(edit walker, end) == panes_after(edit fresh, end)
  }
}

test "whatever was done and has changed, r gives what a fresh start would" (
  rounds: List<List<Action>>,
) {
  pieces = Piece.all.map(piece => piece.text)
  texts = File.all.map(file => pieces[Int(file)..].join("\n\n"))
  var driver = Driver.new(File.all.map(file => (file.path, texts[Int(file)])), (80, 12))
  _ = driver.press("\rn")
  for actions in rounds.first_items(3) {
    for action in actions.first_items(10) {
      match action {
        :press(keys) => {
          _ = driver.press(keys.typed)
          is_typing = driver.app.is_searching or driver.session.focused_name() == "filter"
          if is_typing or driver.app.choice is not none or driver.app.trail_row is not none {
            _ = driver.press(escape)
          }
        }
        :save(file, first, second) =>
          driver.files[file.path] = "{first.text}\n\n{second?.text else ""}"
        :remove(file) => _ = driver.files.swap_remove(file.path)
      }
    }

    check_reading(edit driver)
  }
}

test "r in a note says that a file is left out" {
  var driver = start()
  _ = driver.press("\r")
  driver.problems = ["New.md: symbolic links aren't followed"]
  expect message(driver.press("r")) == "Read again: nothing has changed. 1 file is left out."
}

test "on any screen and at any width, all of r's message shows, and counts what's left out" {
  var driver = start()
  driver.session.resize((each(20, 40, 80), 24))
  _ = driver.press(each("", "t", "\r", "\r\t"))
  for (count, said) in [(1, "1 file is"), (1200, "1,200 files are")] {
    driver.problems = List.filled(count, "New.md: it's locked")
    driver.files["Deploys.md"] = "{count}"
    for found in ["0 new, 1 changed, 0 gone", "nothing has changed"] {
      expect footer(driver.press("r")).ends_with("Read again: {found}. {said} left out.")
    }
  }

  driver.problems = []
  expect footer(driver.press("r")) == "Read again: nothing has changed"
}

test "a long message covers the page's last rows, and doesn't move it" {
  text = List.filled_by(50, n => "- [[x]] {n}\n").join("")
  var driver = Driver.new([("Log.md", text)], (22, 24))
  before = page_text(driver.press("\r" + "n".repeat(30)))
  driver.problems = ["New.md: it's locked"]
  screen = driver.press("rr")
  expect footer(screen).ends_with("1 file is left out.") and page_text(screen) == before[..18]
  expect page_text(driver.press("j"))[..18] == before[1..]
}

fn added(count: Size) -> List<Text> { List.filled_by(count, n => "New {n + 1}.") }

// Leaves Log with Entry 50 at the top, by that entry's link.
fn leave_log() -> Driver {
  var driver = Driver.new([("Ann.md", "Hello."), ("Log.md", log_of(100, link_to_ann))])
  expect driver.press("{down}\r{"j".repeat(98)}n").lines()[2].contains("Entry 50 Ann.")
  expect driver.press("\r").contains("╭ Ann")
  driver
}

test "going back after r finds my paragraph and my link, and so does the open note" {
  var driver = leave_log()
  for keys in ["rb", "r"] {
    driver.files["Log.md"] = (added(20) + [driver.files["Log.md"]]).join("\n\n")
    screen = driver.press(keys)
    expect screen.lines()[2].contains("Entry 50 Ann.") and not screen.contains("Log has changed")
    expect driver.selected_row() == "Entry 50 Ann."
  }

  driver.files["Log.md"] = "Newest.\n\n" + driver.files["Log.md"]
  screen = driver.press("{home}r")
  expect screen.lines()[2].contains("Newest.") and not screen.contains("Log has changed")
}

test "a step whose paragraph has gone says so, once, when it's next shown" {
  var driver = leave_log()
  driver.files["Log.md"] = driver.files["Log.md"].replace("Entry 50 [[Ann]].\n\n", "")
  expect message(driver.press("r")) == "Read again: 0 new, 1 changed, 0 gone"
  driver.files["Ann.md"] = "Hello.\n\nAgain."
  screen = driver.press(each("b", "rb", "t{home}\r"))
  expect screen.lines()[2].contains("Entry 51 Ann.") and driver.highlighted() == ""
  expect message(screen) == "Log has changed."
  expect not driver.press("fb").contains("changed")
}

type EditKind = insert | insert_long | delete | reword | move_to_end
data Edit { kind: EditKind, at: u8 }

// No two paragraphs are alike, before or after.
fn Edit.apply(self, edit paragraphs: List<Text>, name: Str) {
  at = @at % paragraphs.size
  match @kind {
    :insert => paragraphs.insert(at, "New {name}.")
    :insert_long => paragraphs.insert(at, "Long {name}{" word".repeat(60)}.")
    :delete => _ = paragraphs.remove(at)
    :reword => paragraphs[at] = "Reworded {name} [[Ann]]."
    :move_to_end => paragraphs.push(paragraphs.remove(at))
  }
}

test "however a note is edited, I'm back at my text and my link, or am told that it has changed" (
  scrolled: u8,
  selections: u8,
  rounds: [[Edit?; 4]; 2],
  is_open: Bool,
) {
  var paragraphs = entries(20, link_to_ann)
  var driver = Driver.new([("Ann.md", "Hello."), ("Log.md", paragraphs.join("\n\n"))], (80, 12))
  left = page_text(driver.press("{down}\r{"j".repeat(scrolled % 24)}{"n".repeat(selections % 5)}"))
  (link, was_at_top) = (driver.selected_row(), driver.app.reader?.top_row() == 0)
  in_view = left.map(row => row.replace("Ann", "[[Ann]]")).join("\n\n")
  if not is_open { _ = driver.press("/ann\r") }

  var is_undisturbed = not was_at_top
  for round, edits in rounds {
    for index, change in edits {
      if change is some(given) { given.apply(edit paragraphs, "{round}-{index}") }
    }

    driver.files["Log.md"] = paragraphs.join("\n\n")
    if (driver.files["Log.md"].find_bytes(in_view) else 0) == 0 { is_undisturbed = false }
    _ = driver.press("r")
    if is_open { break }
  }

  screen = driver.press(if is_open { "" } else { "b" })
  (shown, is_told) = (page_text(screen), screen.contains("Log has changed."))
  has_stopped = driver.app.reader?.top_row() == 0 or screen.contains("100%")
  is_back =
    (shown[0] == left[0] or (has_stopped and shown.has(left[0]))) and driver.selected_row() == link
  expect is_back or is_told
  if was_at_top { expect driver.app.reader?.top_row() == 0 }

  // Edits that are all above or below what I had in view cost me nothing, away from the top.
  if is_undisturbed { expect is_back and not is_told }
}

test "r counts the steps that it drops, and what's left out" {
  var driver = leave_log()
  driver.files["Log.md"] = driver.files["Log.md"].replace("Entry 50 [[Ann]].\n\n", "")
  _ = driver.press("rbf")
  _ = driver.files.swap_remove("Log.md")
  driver.problems = ["New.md: symbolic links aren't followed"]
  screen = driver.press("r")
  expect screen.starts_with(" Ann\n╭ Ann")
    and footer(screen)
      == "Read again: 0 new, 0 changed, 1 gone. 1 step was dropped from the trail. 1 file is left out."
  expect footer(driver.press("r")) == "Read again: nothing has changed. 1 file is left out."
}

test "it counts those on both sides, and names the open note's file" {
  var driver = start()
  expect driver.press("\r/dep\r/ann\r/ann\rb").starts_with(" Ann › Deploys › Ann › Ann\n")
  _ = driver.files.swap_remove("Ann.md")
  expect footer(driver.press("r"))
    .ends_with("1 gone. Ann.md has gone. 2 steps were dropped from the trail.")
}

// Opens Ann, Bee and Log in turn. Then Bee is deleted, and a symbolic link is made.
fn start_with_losses() -> Driver {
  var driver = Driver.new([("Ann.md", "Hello."), ("Bee.md", "Buzz."), ("Log.md", "Old text.")])
  expect driver.press("\r" + "{escape}{down}\r".repeat(2)).starts_with(" Ann › Bee › Log\n")
  _ = driver.files.swap_remove("Bee.md")
  driver.problems = ["Link.md: symbolic links aren't followed"]
  driver
}

test "r's message has the counts, the dropped steps, what's left out and then my lost place" {
  var driver = start_with_losses()
  driver.files["Log.md"] = "New text."
  driver.files["Cow.md"] = "Moo."
  expect driver.press("r").lines()[22..].map(row => row.trim()).join(" ")
    == "Read again: 1 new, 1 changed, 1 gone. 1 step was dropped from the trail. "
      + "1 file is left out. Log has changed."
  expect driver.press(backspace).contains("╭ Ann")
}

test "r's message names the open note's file, if that has gone, right after the counts" {
  var driver = start_with_losses()
  _ = driver.files.swap_remove("Log.md")
  screen = driver.press("r")
  expect list_rows(screen) == ["Ann  Ann.md"]
  expect screen.lines()[22..].map(row => row.trim()).join(" ")
    == "Read again: 0 new, 0 changed, 2 gone. Log.md has gone. "
      + "1 step was dropped from the trail. 1 file is left out."
  expect driver.press(escape).contains("╭ Ann")
}
