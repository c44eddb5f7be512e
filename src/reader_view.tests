import /test/key_codes { backspace, clear, down, end, escape, home, page_down, page_up }
import ./driver { Driver }
import ./samples { entries, log_of }
import ./screens { page_rows, page_text }

fn start() -> Driver {
  Driver.new([
    (
      "Deploys.md",
      "Tell [[On call]] and [[Nobody]].\n\n![[On call#Hours]]\n\n[[Mercury#Size]] or the log.",
    ),
    (
      "pager.md",
      "---\nalias: Rota\n---\n# On call\nAsk Ann.\n## Hours\nNine to five. We watch deploys.",
    ),
    ("Log.md", "- entry\n".repeat(60) + "\nAt last [[Deploys]] ran. The end."),
    ("metals/Mercury.md", "A liquid."),
    ("planets/Mercury.md", "- fact\n".repeat(60) + "## Size\nSmall."),
  ])
}

test "Enter opens a note, with its embeds filled in" {
  var driver = start()
  screen = driver.press("\r")
  expect screen.contains("Tell On call and Nobody.") and screen.contains("┃ Nine to five.")
  expect not screen.contains("Ask Ann")
}

test "an embed that isn't filled in says why on the screen" {
  (target, notice) = each(
    ("a", "Stopped here: this embeds itself."),
    ("gone", "No note has that name."),
    ("x/b#Gone", "That note has no such section."),
    ("b", "Several notes have that name."),
  )
  var driver = Driver.new([("a.md", "![[{target}]]"), ("x/b.md", ""), ("y/b.md", "")])
  expect driver.press("\r").contains(notice)
}

test "the finder can be left and come back to" {
  var driver = start()
  expect driver.press("/rota\r").contains("Ask Ann.")
  expect driver.press("{escape}").contains("Notes: 1 of 5")
  expect driver.press("{escape}").contains("Ask Ann.")
  expect driver.press("/metal\r").contains("No note fits")
  expect driver.press("{clear}merc{down}\r").contains("fact")
}

test "a long note scrolls" {
  var driver = start()
  expect not driver.press("/log\r").contains("The end.")
  screen = driver.press(each("   ", end))
  expect screen.contains("The end.") and screen.contains("Log · 100%")
}

test "n and p select links" {
  var driver = start()
  _ = driver.press("\rnnp")
  expect driver.highlighted() == "On call"
}

test "Enter follows a link or a mention, and the trail goes both ways" {
  var driver = start()
  expect driver.press("\rn\r").starts_with(" Deploys › On call\n")
  expect driver.press("p\r").starts_with(" Deploys › On call › Deploys\n")
  expect driver.press("b{backspace}").contains("╭ Deploys") and driver.highlighted() == "On call"
  expect driver.press("b").contains("This is the start of the trail.")
  screen = driver.press("f")
  expect screen.contains("╭ On call") and not screen.contains("start of the trail")
  expect driver.press("/log\r").starts_with(" Deploys › On call › Log\n")
  expect driver.press("f").contains("This is the end of the trail.")
}

test "a link to no note says so, and stays" {
  var driver = start()
  expect driver.press("\rnn\r").contains("No note has that name.")
    and driver.app.trail.earlier.is_empty()
}

test "a link opens at its section, or says that there's none" {
  var driver = Driver.new([
    ("a.md", "[[b#Far]] [[b#Gone]]"),
    ("b.md", "- x\n".repeat(50) + "## Far\n" + "- y\n".repeat(50)),
  ])
  expect driver.press("\rn\r").lines()[2].contains("Far")
  screen = driver.press("bn\r")
  expect screen.contains("no section “Gone”") and screen.contains("• x")
}

test "a long trail keeps its newest notes in sight" {
  var driver = start()
  screen = driver.press("\r" + "n\rp\r".repeat(10) + "/log\r")
  expect screen.starts_with(" … › ") and screen.lines()[0].ends_with("Deploys › Log")
}

test "an ambiguous title offers a choice, which opens at the link's section" {
  var driver = start()
  screen = driver.press("\rpp\r")
  expect screen.contains("Which note?") and screen.starts_with(" Deploys\n")
  expect screen.contains("metals/Mercury.md") and screen.contains("planets/Mercury.md")
  expect not driver.press("{escape}").contains("Which note?")
    and driver.app.trail.earlier.is_empty()
  expect driver.press("\r{down}\r").contains("Small.")
}

test "so does an ambiguous mention or embed" {
  var driver = Driver.new([
    ("a.md", each("Bee", "![[Bee]]")),
    ("b.md", "# Bee"),
    ("c.md", "---\nalias: bee\n---"),
  ])
  expect driver.press("\rn\r").contains("c (bee)  c.md")
}

test "the trail's list jumps either way, and keeps the whole trail" {
  var driver = start()
  _ = driver.press("\rn\r/log\rt")
  expect driver.highlighted().starts_with("Log")
  screen = driver.press("{home}\r")
  expect screen.starts_with(" Deploys › On call › Log\n╭ Deploys")
    and driver.highlighted() == "On call"
  expect driver.press("t{down}{down}\r").contains("╭ Log")
  expect driver.press("t{escape}b").contains("╭ On call")
}

test "two notes with one long title can be told apart" {
  title = "Quarterly infrastructure capacity review"
  (old_path, new_path) =
    ("teams/platform/reviews/2025/{title}.md", "teams/platform/reviews/2026/{title}.md")
  var driver = Driver.new([("a.md", "[[{title}]]"), (old_path, ""), (new_path, "")])
  screen = driver.press(each("\rn\r", ""))
  expect screen.contains("2025") and screen.contains("2026")
}

test "notes that share a title show their whole paths, at any length and width" {
  (title, folder) = ("z".repeat(each(1, 30, 60)), "y".repeat(each(1, 60)))
  var driver = Driver.new(
    [("a.md", "[[{title}]]"), ("{folder}/α.md", "# {title}"), ("{folder}/β.md", "# {title}")],
    (each(40, 80, 120), 24),
  )

  // These show the list, the choice, and a trail that has both.
  for keys in ["", "\rn\r", "\r/a\rn\r{down}\rt"] {
    screen = driver.press(keys)
    expect screen.contains("α") and screen.contains("β")
  }
}

test "a spaced line of marks is drawn as a rule" {
  var driver = Driver.new([("a.md", "One\n* * *\nTwo\n- - -\nThree\n_ _ _ _\n\n- - item")])
  rows = page_rows(driver.press("\r"))
  rule = "─".repeat(46)
  expect rows[..8] == ["One", rule, "Two", rule, "Three", rule, "", "• • item"]
  expect driver.app.library.notes[0].blocks.count(block => block.kind is :paragraph) == 3
}

test "the title has its percentage at once after b, and after a resize" {
  var driver = Driver.new([("Ann.md", "Hello."), ("Log.md", "[[Ann]]\n\n{log_of(100)}")])
  expect driver.press("{down}\r").contains("╭ Log · 9% ─")
  expect driver.press("n\r").contains("╭ Ann ─")
  expect driver.press("b").contains("╭ Log · 9% ─")
  driver.session.resize((80, 50))
  expect driver.frame().text().contains("╭ Log · 22% ─")
}

const commands: List<Text> = [
  "# stop the workers first",
  "rm -rf /srv/*/tmp/*",
  `if [[ -z "$A" || -z "$B" ]]; then`,
  "cat __init__.py",
  "tell [[Ann]]",
]

// `above` opens the Rollback section, and `gap` is what ends its commands and its last paragraph.
fn runbook(above: Str, indent: Str, gap: Str) -> Text {
  block = commands.map(line => "{indent}{line}").join("\n")
  "{above}{block}{gap}Then *restore* the database.{gap}## Contacts\n"
}

fn start_with_runbook(indent: Str) -> Driver {
  Driver.new([
    ("Ann.md", "Hello."),
    ("Oncall.md", "![[runbook#Rollback]]\n\nSee [[Release runbook]]."),
    ("runbook.md", runbook("# Release runbook\n\n## Rollback\n\nRun this:\n\n", indent, "\n\n")),
  ])
}

test "an indented comment neither takes a note's title nor cuts an embed short" {
  var driver = start_with_runbook(each("    ", "\t"))
  expect driver.press("").contains("Release runbook  runbook.md")
  screen = driver.press("/oncall\r")
  expect screen.contains("┃ Then restore the database.") and not screen.contains("Contacts")
  expect driver.press("p\r").starts_with(" Oncall › Release runbook\n")
}

test "indented commands are shown and searched as they're written, and their links count" {
  var driver = start_with_runbook(each("    ", "\t"))
  expect page_rows(driver.press("/oncall\r"))[5..10] == commands.map(line => "┃     {line}")
  expect page_rows(driver.press("/release\r"))[6..11] == commands
  expect driver.press("s__init__").contains("1 result in 1 note")
  _ = driver.press("{escape}p")
  expect driver.highlighted() == "[[Ann]]"

  screen = driver.press("\r")
  expect screen.contains("╭ Ann") and screen.contains("Links (1)")
  expect screen.contains("│ Release runbook ") and screen.contains("│ tell [[Ann]] ")
}

test "in a list, a command is indented beyond its item's text" {
  steps = "1. Clear the cache:\n\n       rm /a/*/b/*\n\n2. Tell people:\n\n    - *ask* [[Ann]]"
  var driver = Driver.new([("Ann.md", "Hello."), ("Steps.md", steps)])
  expect page_text(driver.press("{down}\r"))
    == ["1. Clear the cache:", "rm /a/*/b/*", "2. Tell people:", "• ask Ann"]
}

// Opens the first note, which is in a folder with Ann.
fn opened(path: Str, text: Str, others: [(Text, Text)] = []) -> Driver {
  var driver = Driver.new([(path, text), ("Ann.md", "Hello.")] + others)
  _ = driver.press("/{path.cut('.').0}\r")
  driver
}

test "commands directly under a heading are kept whole, in its note and in an embed" {
  text = runbook(each("## Rollback\n", "Rollback\n--------\n"), each("    ", "\t"), "\n")
  var driver = opened("Oncall.md", "![[runbook#Rollback]]", [("runbook.md", text)])
  expect page_rows(driver.press(""))[1..9]
    == ["┃ Rollback"] + commands.map(line => "┃     {line}") + ["┃ Then restore the database.", ""]
  expect page_rows(driver.press("/runbook\r"))[..8]
    == ["Rollback"] + commands + ["Then restore the database.", "Contacts"]

  screen = driver.press("s__init__")
  expect screen.contains("1 result in 1 note") and screen.contains("  cat __init__.py ")
  _ = driver.press(escape)
  links = driver.press("/ann\r")
  expect links.contains("Links (1)") and links.contains("│ tell [[Ann]] ")
}

test "so they are under a closing fence, a rule or a heading in a quote" {
  (above, shown, mark) = each(
    ("```\nls\n```", "ls", ""),
    ("***", "─".repeat(46), ""),
    ("> ## Rollback", "> Rollback", "> "),
  )
  var driver = opened("Log.md", "{above}\n{mark}    rm /a/*/b/*\n{mark}    rm /c/*/d/*\n")
  expect page_rows(driver.press(""))[..4]
    == [shown, "{mark}    rm /a/*/b/*".trim(), "{mark}    rm /c/*/d/*".trim(), ""]
}

test "so they are under a line that ends in a colon" {
  steps = "Run this:{each("", "  ")}\n    rm /a/*/b/*\n    rm /c/*/d/*\nThen *restore* it.\n"
  var driver = opened("Steps.txt", steps)
  expect page_rows(driver.press(""))[..5]
    == ["Run this:", "rm /a/*/b/*", "rm /c/*/d/*", "Then restore it.", ""]
  screen = driver.press("s/a/*/b")
  expect screen.contains("1 result in 1 note") and screen.contains("  rm /a/*/b/* ")
}

test "under an item's colon, a command is indented beyond the item's text, and a list is a list" {
  rest = "rm /a/*/b/*\n2. Tell people:\n        - *ask* [[Ann]]\n"
  var driver = opened("Steps.md", "1. Clear the cache:\n       {rest}")
  expect page_rows(driver.press(""))[..5]
    == ["1. Clear the cache:", "rm /a/*/b/*", "2. Tell people:", "• ask Ann", ""]

  driver = opened("Steps.md", "1. Clear the cache:\n   {rest}")
  expect page_rows(driver.press(""))[..4]
    == ["1. Clear the cache: rm /a//b/", "2. Tell people:", "• ask Ann", ""]
}

test "a sentence that wraps onto an indented line still reads as one" {
  net = "We copied that from Apollo\n    11 last *year*.\n"
  var driver = opened("Net.md", net, [("Apollo 11.md", "")])
  expect page_rows(driver.press(""))[..2] == ["We copied that from Apollo 11 last year.", ""]

  screen = driver.press("/apollo\r")
  expect screen.contains("Mentions (1)")
  expect screen.contains("│ We copied that from Apollo │") and screen.contains("│ 11 last year. ")
}

test "a command on the first line of a quote is kept whole" {
  var driver = opened("Log.md", "## Rollback\n>     rm /a/*/b/*\n>     rm /c/*/d/*\n")
  expect page_rows(driver.press(""))[..4]
    == ["Rollback", ">     rm /a/*/b/*", ">     rm /c/*/d/*", ""]
}

test "a shell's test in an indented block is red, but isn't struck through" {
  test_link = `[[ -z "$A" ]]`
  var driver = opened("Check.md", "Run:\n\n    if {test_link}; then\n\nSee [[Nobody]].\n")
  expect driver.styled(style => style.strike) == ["Nobody"]
  expect driver.styled(style => style.color is :red) == [test_link, "Nobody"]

  _ = driver.press("n")
  expect driver.highlighted() == test_link
  expect driver.press("\r").contains("No note has that name.")
}

test "just the broken links outside an indented block are struck through, however it's shown" {
  block = each("[[xx]]", "![[xx]]", "a ![[xx#b]] [[c|xx]]", "[[xx\n    b]]", "~~xx~~ [[ -z xx ]]")
  log = "{each("", "# Run\n", "Run:\n")}    {block}\n\n[[p]]\n\n# [[h]]\n- [[i]]\n\n| [[t]] |"
  var driver = Driver.new([("Embeds.md", "![[Log]]"), ("Log.md", log)])

  // It's embedded, on its own page, selected, and under a search's matches.
  for keys in ["\r", "/log\r", "n", "sxx\r"] {
    expect driver.press(keys).contains("xx")
    expect driver.styled(style => style.strike) == ["p", "h", "i", "t"]
  }
}

test "under an item that's written with a tab, a command needs two tabs" {
  var driver = opened("Log.md", "-\tClear:\n\t\trm /a/*/b/*")
  expect page_rows(driver.press(""))[..3] == ["• Clear:", "rm /a/*/b/*", ""]

  driver = opened("Log.md", "-\tClear:\n\trm /a/*/b/*")
  expect page_rows(driver.press(""))[..2] == ["• Clear: rm /a//b/", ""]
}

test "an indented table row stays one directly under a heading, but not after a blank line" {
  (gap, shown) = each(("\n", "│ | a | b | "), ("\n\n", "│     | a | *b* | "))
  var driver = opened("Log.md", "## Sizes{gap}    | a | *b* |")
  expect driver.press("").contains(shown)
}

test "a deep quote shows its depth as a number, and a decomposed ≯ starts no quote" {
  var driver = opened("Log.md", ">>>> deep *x*\n\n>\u{338} *y*")
  expect page_rows(driver.press(""))[..3] == [">4> deep x", "", ">\u{338} y"]
  expect driver.app.library.notes[1].blocks.last()?.quotes == 0
}

test "the arrows, the page keys, Home and End scroll the note by its own height" {
  (columns, views) = each(
    (80, [(1, 20), (20, 39), (19, 38), (81, 100), (62, 81)]),
    (60, [(1, 19), (19, 37), (18, 36), (82, 100), (64, 82)]),
  )
  text = entries(100, "").map(entry => "- {entry}").join("\n")
  var driver = Driver.new([("Ann.md", "Hello."), ("Log.md", text)], (columns, 24))
  for index, keys in ["{down}\r"[..], page_down, "k", end, page_up] {
    (first, last) = views[index]
    screen = driver.press(keys)
    expect page_rows(screen) == entries(last, "")[first - 1..].map(entry => "• {entry}")
    expect screen.contains("╭ Log · {last}% ─")
  }
}
