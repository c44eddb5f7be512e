import extra/tui { Run }
import /test/key_codes { backspace, clear, down, escape, home }
import ./driver { Driver, tangle }
import ./samples { linked_notes, team_notes }

test "Enter follows a link or a mention, and the trail goes both ways" {
  var driver = Driver.new(linked_notes())
  expect driver.press("\rn\r").starts_with(" Deploys › On call\n")
  expect driver.press("p\r").starts_with(" Deploys › On call › Deploys\n")
  expect driver.press("b{backspace}").contains("╭ Deploys") and driver.highlighted() == "On call"
  expect driver.press("b").contains("This is the start of the trail.")
  screen = driver.press("f")
  expect screen.contains("╭ On call") and not screen.contains("start of the trail")
  expect driver.press("/log\r").starts_with(" Deploys › On call › Log\n")
  expect driver.press("f").contains("This is the end of the trail.")
}

test "the trail's list jumps either way, and keeps the whole trail" {
  var driver = Driver.new(linked_notes())
  _ = driver.press("\rn\r/log\rt")
  expect driver.highlighted().starts_with("Log")
  screen = driver.press("{home}\r")
  expect screen.starts_with(" Deploys › On call › Log\n╭ Deploys")
    and driver.highlighted() == "On call"
  expect driver.press("t{down}{down}\r").contains("╭ Log")
  expect driver.press("t{escape}b").contains("╭ On call")
}

test "a long trail keeps its newest notes in sight" {
  var driver = Driver.new(linked_notes())
  screen = driver.press("\r" + "n\rp\r".repeat(10) + "/log\r")
  expect screen.starts_with(" … › ") and screen.lines()[0].ends_with("Deploys › Log")
}

test "highlights belong to their step of the trail" {
  var driver = Driver.new(team_notes())
  expect driver.press("sship\r]").ends_with("Match 2 of 3")
  left = driver.frame().runs()[..23]
  _ = driver.press("s")
  expect driver.app.search.typed == "ship" and driver.highlighted().starts_with("Apollo")
  expect driver.press("{clear}reads\r").starts_with(" Apollo › Ann Okafor\n")
  _ = driver.press("b")
  expect driver.frame().runs()[1..23] == left[1..]
  expect driver.matches() == ["ship", "[ship]", "ship"]
  expect driver.press("f").contains("╭ Ann Okafor") and driver.matches() == ["[reads]"]
  expect driver.press("{escape}{down}\r").contains("╭ Apollo") and driver.matches().is_empty()
}

type Move = next | previous | down | page | switch_pane | next_match | previous_match

table key_for(move: Move) -> Str {
  :next           => "n"
  :previous       => "p"
  :down           => "j"
  :page           => " "
  :switch_pane    => "\t"
  :next_match     => "]"
  :previous_match => "["
}

// All but the first row, which has the trail, and the last two, which have the keys or a message.
fn panes(edit driver: Driver) -> List<List<Run>> { driver.frame().runs()[1..10] }

test "going back shows each screen exactly as it was left" (legs: List<List<Move>>) {
  var driver = tangle((60, 12)), left = List<List<List<Run>>>()
  _ = driver.press("\r")
  for moves in legs.first_items(6) {
    _ = driver.press(moves.first_items(8).map(move => key_for(move)).join(""))
    before = panes(edit driver)
    if driver.press("\r").contains("Which note?") { _ = driver.press("\r") }
    if driver.app.trail.earlier.size > left.size { left.push(before) }
  }

  for before in reverse left {
    _ = driver.press("b")
    expect panes(edit driver) == before
  }
}

table Sought | typed: Str {
  common     | "z"
  linked     | "cow ant"
  phrase     | "\"buzz. buzz\""
  tag        | "#c"
}

type Step =
  | move(Move)
  | follow(Move)
  | find_note
  | search(Sought, row: u8, opens: Bool)
  | back
  | forward
  | jump(u8)
  | add_unrelated_note

// Presses Enter, and takes the second note of any choice. Returns whether that should open a note.
fn follow_selected(edit driver: Driver) -> Bool {
  is_selected = driver.highlighted() != ""
  screen = driver.press("\r")
  if screen.contains("Which note?") { _ = driver.press("{down}\r") }
  is_selected and not screen.contains("No note has that name.")
}

test "back, forward and jumps agree with a plain list of screens" (steps: List<Step>) {
  var driver = tangle((60, 12))
  _ = driver.press("\r")
  var screens: List<List<List<Run>>> = [panes(edit driver)], position: Size = 0
  for step in steps.first_items(16) {
    if step is :move(move) | :follow(move) {
      _ = driver.press(key_for(move))
      screens[position] = panes(edit driver)
    }

    var has_opened = false
    match step {
      :move(_) => {}
      :follow(_) => has_opened = follow_selected(edit driver)
      :find_note => has_opened = driver.press("/bee\r").contains("╭ Bee")
      :search(sought, row, opens) => {
        _ = driver.press("s{clear}{sought.typed}{down.repeat(row % 4)}")
        _ = driver.press(if opens { "\r" } else { escape })
        has_opened = opens
      }
      :back => {
        _ = driver.press("b")
        position = max(position - 1, 0)
      }
      :forward => {
        _ = driver.press("f")
        position = min(position + 1, screens.size - 1)
      }
      :jump(row) => {
        position = row % screens.size
        _ = driver.press("t{home}{down.repeat(position)}\r")
      }
      :add_unrelated_note => {
        driver.files["Aa{driver.files.size}.md"] = ""  // It comes first, so every id changes.
        expect driver.press("r").contains("1 new, 0 changed, 0 gone")
      }
    }

    if has_opened {
      position += 1
      screens = screens[..position] + [panes(edit driver)]
    }

    expect panes(edit driver) == screens[position]
    expect driver.app.trail.earlier.size == position
    expect driver.app.trail.later.size == screens.size - 1 - position
  }
}
