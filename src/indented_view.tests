// How indented blocks are shown, searched and followed. How they're read is in indented.tests.
import /test/key_codes { down, escape }
import ./driver { Driver, opened }
import ./screens { page_rows, page_text }

const commands: List<Text> = [
  "# stop the workers first",
  "rm -rf /srv/*/tmp/*",
  `if [[ -z "$A" || -z "$B" ]]; then`,
  "cat __init__.py",
  "tell [[Ann]]",
]

// `above` opens the Rollback section, and `gap` is what ends its commands and its last paragraph.
fn runbook(above: Str, indent: Str, gap: Str) -> Text {
  block = commands.map(line => "{indent}{line}").join("\n")
  "{above}{block}{gap}Then *restore* the database.{gap}## Contacts\n"
}

fn start_with_runbook(indent: Str) -> Driver {
  Driver.new([
    ("Ann.md", "Hello."),
    ("Oncall.md", "![[runbook#Rollback]]\n\nSee [[Release runbook]]."),
    ("runbook.md", runbook("# Release runbook\n\n## Rollback\n\nRun this:\n\n", indent, "\n\n")),
  ])
}

test "an indented comment neither takes a note's title nor cuts an embed short" {
  var driver = start_with_runbook(each("    ", "\t"))
  expect driver.press("").contains("Release runbook  runbook.md")
  screen = driver.press("/oncall\r")
  expect screen.contains("┃ Then restore the database.") and not screen.contains("Contacts")
  expect driver.press("p\r").starts_with(" Oncall › Release runbook\n")
}

test "indented commands are shown and searched as they're written, and their links count" {
  var driver = start_with_runbook(each("    ", "\t"))
  expect page_rows(driver.press("/oncall\r"))[5..10] == commands.map(line => "┃     {line}")
  expect page_rows(driver.press("/release\r"))[6..11] == commands
  expect driver.press("s__init__").contains("1 result in 1 note")
  _ = driver.press("{escape}p")
  expect driver.highlighted() == "[[Ann]]"

  screen = driver.press("\r")
  expect screen.contains("╭ Ann") and screen.contains("Links (1)")
  expect screen.contains("│ Release runbook ") and screen.contains("│ tell [[Ann]] ")
}

test "commands directly under a heading are kept whole, in its note and in an embed" {
  text = runbook(each("## Rollback\n", "Rollback\n--------\n"), each("    ", "\t"), "\n")
  var driver = opened("Oncall.md", "![[runbook#Rollback]]", [("runbook.md", text)])
  expect page_rows(driver.press(""))[1..9]
    == ["┃ Rollback"] + commands.map(line => "┃     {line}") + ["┃ Then restore the database.", ""]
  expect page_rows(driver.press("/runbook\r"))[..8]
    == ["Rollback"] + commands + ["Then restore the database.", "Contacts"]

  screen = driver.press("s__init__")
  expect screen.contains("1 result in 1 note") and screen.contains("  cat __init__.py ")
  _ = driver.press(escape)
  links = driver.press("/ann\r")
  expect links.contains("Links (1)") and links.contains("│ tell [[Ann]] ")
}

test "commands are kept whole under a closing fence, a rule or a heading in a quote" {
  (above, shown, mark) = each(
    ("```\nls\n```", "ls", ""),
    ("***", "─".repeat(46), ""),
    ("> ## Rollback", "> Rollback", "> "),
  )
  var driver = opened("Log.md", "{above}\n{mark}    rm /a/*/b/*\n{mark}    rm /c/*/d/*\n")
  expect page_rows(driver.press(""))[..4]
    == [shown, "{mark}    rm /a/*/b/*".trim(), "{mark}    rm /c/*/d/*".trim(), ""]
}

test "commands are kept whole under a line that ends in a colon" {
  steps = "Run this:{each("", "  ")}\n    rm /a/*/b/*\n    rm /c/*/d/*\nThen *restore* it.\n"
  var driver = opened("Steps.txt", steps)
  expect page_rows(driver.press(""))[..5]
    == ["Run this:", "rm /a/*/b/*", "rm /c/*/d/*", "Then restore it.", ""]
  screen = driver.press("s/a/*/b")
  expect screen.contains("1 result in 1 note") and screen.contains("  rm /a/*/b/* ")
}

test "a command on the first line of a quote is kept whole" {
  var driver = opened("Log.md", "## Rollback\n>     rm /a/*/b/*\n>     rm /c/*/d/*\n")
  expect page_rows(driver.press(""))[..4]
    == ["Rollback", ">     rm /a/*/b/*", ">     rm /c/*/d/*", ""]
}

test "in a list, a command is indented beyond its item's text" {
  steps = "1. Clear the cache:\n\n       rm /a/*/b/*\n\n2. Tell people:\n\n    - *ask* [[Ann]]"
  var driver = Driver.new([("Ann.md", "Hello."), ("Steps.md", steps)])
  expect page_text(driver.press("{down}\r"))
    == ["1. Clear the cache:", "rm /a/*/b/*", "2. Tell people:", "• ask Ann"]
}

test "under an item's colon, a command is indented beyond the item's text, and a list is a list" {
  rest = "rm /a/*/b/*\n2. Tell people:\n        - *ask* [[Ann]]\n"
  var driver = opened("Steps.md", "1. Clear the cache:\n       {rest}")
  expect page_rows(driver.press(""))[..5]
    == ["1. Clear the cache:", "rm /a/*/b/*", "2. Tell people:", "• ask Ann", ""]

  driver = opened("Steps.md", "1. Clear the cache:\n   {rest}")
  expect page_rows(driver.press(""))[..4]
    == ["1. Clear the cache: rm /a//b/", "2. Tell people:", "• ask Ann", ""]
}

test "under an item that's written with a tab, a command needs two tabs" {
  var driver = opened("Log.md", "-\tClear:\n\t\trm /a/*/b/*")
  expect page_rows(driver.press(""))[..3] == ["• Clear:", "rm /a/*/b/*", ""]

  driver = opened("Log.md", "-\tClear:\n\trm /a/*/b/*")
  expect page_rows(driver.press(""))[..2] == ["• Clear: rm /a//b/", ""]
}

test "an indented table row stays one directly under a heading, but not after a blank line" {
  (gap, shown) = each(("\n", "│ | a | b | "), ("\n\n", "│     | a | *b* | "))
  var driver = opened("Log.md", "## Sizes{gap}    | a | *b* |")
  expect driver.press("").contains(shown)
}

test "a sentence that wraps onto an indented line reads as one" {
  net = "We copied that from Apollo\n    11 last *year*.\n"
  var driver = opened("Net.md", net, [("Apollo 11.md", "")])
  expect page_rows(driver.press(""))[..2] == ["We copied that from Apollo 11 last year.", ""]

  screen = driver.press("/apollo\r")
  expect screen.contains("Mentions (1)")
  expect screen.contains("│ We copied that from Apollo │") and screen.contains("│ 11 last year. ")
}

test "a shell's test in an indented block is red, but isn't struck through" {
  test_link = `[[ -z "$A" ]]`
  var driver = opened("Check.md", "Run:\n\n    if {test_link}; then\n\nSee [[Nobody]].\n")
  expect driver.styled(style => style.strike) == ["Nobody"]
  expect driver.styled(style => style.color is :red) == [test_link, "Nobody"]

  _ = driver.press("n")
  expect driver.highlighted() == test_link
  expect driver.press("\r").contains("No note has that name.")
}

test "just the broken links outside an indented block are struck through, however it's shown" {
  block = each("[[xx]]", "![[xx]]", "a ![[xx#b]] [[c|xx]]", "[[xx\n    b]]", "~~xx~~ [[ -z xx ]]")
  log = "{each("", "# Run\n", "Run:\n")}    {block}\n\n[[p]]\n\n# [[h]]\n- [[i]]\n\n| [[t]] |"
  var driver = Driver.new([("Embeds.md", "![[Log]]"), ("Log.md", log)])

  // It's embedded, on its own page, selected, and under a search's matches.
  for keys in ["\r", "/log\r", "n", "sxx\r"] {
    expect driver.press(keys).contains("xx")
    expect driver.styled(style => style.strike) == ["p", "h", "i", "t"]
  }
}
