import ./driver { Driver, down, escape }

fn start() -> Driver {
  Driver.new([
    (
      "Deploys.md",
      "Tell [[On call]] and [[Nobody]].\n\n![[On call#Hours]]\n\n[[Mercury#Size]] or the log.",
    ),
    (
      "pager.md",
      "---\nalias: Rota\n---\n# On call\nAsk Ann.\n## Hours\nNine to five. We watch deploys.",
    ),
    ("Log.md", "- entry\n".repeat(60) + "\nAt last [[Deploys]] ran. The end."),
    ("metals/Mercury.md", "A liquid."),
    ("planets/Mercury.md", "- fact\n".repeat(60) + "## Size\nSmall."),
  ])
}

test "Enter opens a note, with its embeds filled in" {
  var driver = start()
  screen = driver.press("\r")
  expect screen.contains("Tell On call and Nobody.") and screen.contains("┃ Nine to five.")
  expect not screen.contains("Ask Ann")
}

test "the finder can be left and come back to" {
  var driver = start()
  expect driver.press("/rota\r").contains("Ask Ann.")
  expect driver.press("{escape}").contains("Notes: 1 of 5")
  expect driver.press("{escape}").contains("Ask Ann.")
  expect driver.press("/metal\r").contains("No note fits")
  expect driver.press("\x15merc{down}\r").contains("fact")
}

test "a long note scrolls" {
  var driver = start()
  expect not driver.press("/log\r").contains("The end.")
  screen = driver.press(each("   ", "\x1b[F"))
  expect screen.contains("The end.") and screen.contains("Log · 100%")
}

test "n and p select links" {
  var driver = start()
  _ = driver.press("\rnnp")
  expect driver.highlighted() == "On call"
}
