import /test/key_codes { clear, down, escape }
import ./driver { Driver }
import ./samples { linked_notes }

test "the finder can be left and come back to" {
  var driver = Driver.new(linked_notes())
  expect driver.press("/rota\r").contains("Ask Ann.")
  expect driver.press("{escape}").contains("Notes: 1 of 5")
  expect driver.press("{escape}").contains("Ask Ann.")
  expect driver.press("/metal\r").contains("No note fits")
  expect driver.press("{clear}merc{down}\r").contains("fact")
}

test "a link to no note says so, and stays" {
  var driver = Driver.new(linked_notes())
  expect driver.press("\rnn\r").contains("No note has that name.")
    and driver.app.trail.earlier.is_empty()
}

test "a link opens at its section, or says that there's none" {
  var driver = Driver.new([
    ("a.md", "[[b#Far]] [[b#Gone]]"),
    ("b.md", "- x\n".repeat(50) + "## Far\n" + "- y\n".repeat(50)),
  ])
  expect driver.press("\rn\r").lines()[2].contains("Far")
  screen = driver.press("bn\r")
  expect screen.contains("no section “Gone”") and screen.contains("• x")
}

test "an ambiguous title offers a choice, which opens at the link's section" {
  var driver = Driver.new(linked_notes())
  screen = driver.press("\rpp\r")
  expect screen.contains("Which note?") and screen.starts_with(" Deploys\n")
  expect screen.contains("metals/Mercury.md") and screen.contains("planets/Mercury.md")
  expect not driver.press("{escape}").contains("Which note?")
    and driver.app.trail.earlier.is_empty()
  expect driver.press("\r{down}\r").contains("Small.")
}

test "an ambiguous mention or embed offers a choice" {
  var driver = Driver.new([
    ("a.md", each("Bee", "![[Bee]]")),
    ("b.md", "# Bee"),
    ("c.md", "---\nalias: bee\n---"),
  ])
  expect driver.press("\rn\r").contains("c (bee)  c.md")
}
