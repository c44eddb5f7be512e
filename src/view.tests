import extra/tui { Run }
import /test/key_codes { clear, down, escape, home, up }
import ./driver { Driver }

// These have every kind of link, embed and mention, and are longer than a small screen.
fn tangle(size: (Int, Int)) -> Driver {
  Driver.new(
    [
      (
        "Ant.md",
        "[[Bee#Far]] ![[Bee]] [[Cow]] [[Gone]] #a/b\n\n" + "- a cow 日本語 [[Ant]]\n".repeat(12),
      ),
      (
        "Bee.md",
        "> An ant.\n\n---\n" + "Buzz buzz. ".repeat(40) + "\n## Far\n![[Ant]] ![[Cow]] ![[#No]]",
      ),
      ("x/Cow.md", ""),
      ("y/Cow.md", "---\nsee: [[Ant]]\n---\n\x1b[2J #c"),
    ],
    size,
  )
}

test "the help has the search's keys, and fits on 24 rows" {
  var driver = tangle((80, 24))
  screen = driver.press("?")
  for text in [
    "In the list",
    "s               search",
    "]  [",
    "select a result",
    "only underlined",
  ] {
    expect screen.contains(text)
  }
}

test "the help has r" {
  var driver = tangle((80, 24))
  expect driver.press("?").contains("r               read the folder again")
}

test "? lists the keys" {
  var driver = tangle((80, 24))
  expect driver.press(each("?", "\r?")).contains("go back, go forward")
  expect not driver.press(escape).contains("go back, go forward")
}

const keys: List<Text> = [
  "\r",
  "\r",
  "\t",
  "n",
  "p",
  " ",
  "b",
  "f",
  "t",
  "m",
  "c",
  "/",
  "?",
  "s",
  "r",
  "]",
  "[",
  up,
  down,
  escape,
]

test "any keys can be pressed on a screen of any size" (choices: List<u8>, columns: u8, rows: u8) {
  var driver = tangle((Int(columns), rows % 40))
  for choice in choices.first_items(40) { _ = driver.press(keys[choice % keys.size]) }
}

type Move = next | previous | down | page | switch_pane | next_match | previous_match

table key_for(move: Move) -> Str {
  :next           => "n"
  :previous       => "p"
  :down           => "j"
  :page           => " "
  :switch_pane    => "\t"
  :next_match     => "]"
  :previous_match => "["
}

// All but the first row, which has the trail, and the last two, which have the keys or a message.
fn panes(edit driver: Driver) -> List<List<Run>> { driver.frame().runs()[1..10] }

test "going back shows each screen exactly as it was left" (legs: List<List<Move>>) {
  var driver = tangle((60, 12)), left = List<List<List<Run>>>()
  _ = driver.press("\r")
  for moves in legs.first_items(6) {
    _ = driver.press(moves.first_items(8).map(move => key_for(move)).join(""))
    before = panes(edit driver)
    if driver.press("\r").contains("Which note?") { _ = driver.press("\r") }
    if driver.app.trail.earlier.size > left.size { left.push(before) }
  }

  for before in reverse left {
    _ = driver.press("b")
    expect panes(edit driver) == before
  }
}

table Sought | typed: Str {
  common     | "z"
  linked     | "cow ant"
  phrase     | "\"buzz. buzz\""
  tag        | "#c"
}

type Step =
  | move(Move)
  | follow(Move)
  | find_note
  | search(Sought, row: u8, opens: Bool)
  | back
  | forward
  | jump(u8)
  | add_unrelated_note

// Presses Enter, and takes the second note of any choice. Returns whether that should open a note.
fn follow_selected(edit driver: Driver) -> Bool {
  is_selected = driver.highlighted() != ""
  screen = driver.press("\r")
  if screen.contains("Which note?") { _ = driver.press("{down}\r") }
  is_selected and not screen.contains("No note has that name.")
}

test "back, forward and jumps agree with a plain list of screens" (steps: List<Step>) {
  var driver = tangle((60, 12))
  _ = driver.press("\r")
  var screens: List<List<List<Run>>> = [panes(edit driver)], position: Size = 0
  for step in steps.first_items(16) {
    if step is :move(move) | :follow(move) {
      _ = driver.press(key_for(move))
      screens[position] = panes(edit driver)
    }

    var has_opened = false
    match step {
      :move(_) => {}
      :follow(_) => has_opened = follow_selected(edit driver)
      :find_note => has_opened = driver.press("/bee\r").contains("╭ Bee")
      :search(sought, row, opens) => {
        _ = driver.press("s{clear}{sought.typed}{down.repeat(row % 4)}")
        _ = driver.press(if opens { "\r" } else { escape })
        has_opened = opens
      }
      :back => {
        _ = driver.press("b")
        position = max(position - 1, 0)
      }
      :forward => {
        _ = driver.press("f")
        position = min(position + 1, screens.size - 1)
      }
      :jump(row) => {
        position = row % screens.size
        _ = driver.press("t{home}{down.repeat(position)}\r")
      }
      :add_unrelated_note => {
        driver.files["Aa{driver.files.size}.md"] = ""  // It comes first, so every id changes.
        expect driver.press("r").contains("1 new, 0 changed, 0 gone")
      }
    }

    if has_opened {
      position += 1
      screens = screens[..position] + [panes(edit driver)]
    }

    expect panes(edit driver) == screens[position]
    expect driver.app.trail.earlier.size == position
    expect driver.app.trail.later.size == screens.size - 1 - position
  }
}

test "the keys fit on one row of 80 columns" {
  var driver = tangle((80, 24))
  screen = driver.press(each("\rn", "\r\t", "\r{escape}/a{escape}"))
  expect screen.lines()[22].starts_with("╰") and screen.lines()[23].ends_with("q quit")
}

test "the keys under the list have s and r, and always fit on 80 columns" {
  var driver = tangle((80, 24))
  (typed, own_keys) = each<(Text, Str)>(
    ("", "enter open  / filter  t tags"),
    ("\r{escape}", "enter open  / filter  t tags  escape back"),
    ("\r{escape}/a{escape}", "enter open  / filter  t tags  c clear"),
    ("\r{escape}t", "enter list notes  / filter  t tags"),
    ("\r{escape}t{down}", "enter list notes  / filter  t tags  c clear"),
  )
  expect driver.press(typed).lines()[23] == "{own_keys}  s search  r reread  ? keys  q quit"
}

test "a message doesn't move the panes on 60 columns" {
  var driver = tangle((60, 12))
  before = driver.press("\r")
  expect driver.press("b").lines()[..10] == before.lines()[..10]
}

test "no key changes the height of the panes, at any width" {
  for columns in 30..90 by 3 {
    var driver = tangle((columns, 12))
    bottom = driver.press("\r").lines().find_where(line => line.starts_with("╰"))
    expect bottom is not none
    for key in ["n", "b", " ", "\t", "f"] {
      expect driver.press(key).lines().find_where(line => line.starts_with("╰")) == bottom
    }
  }
}
