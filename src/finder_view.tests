import /test/key_codes { down, escape, up }
import ./driver { Driver }
import ./screens { tag_rows }

const files: List<(Text, Text)> = [
  ("Deploys.md", "#ops/deploys"),
  ("ops/pager.md", "---\nalias: Rota\n---\n# On call\n#ops"),
  ("Quiz.md", "#fun"),
]

fn start() -> Driver { Driver.new(files) }

test "the list starts with every note, and the tree of tags" {
  var driver = start()
  screen = driver.press("")
  expect screen.contains("Notes: 3 of 3") and screen.contains("On call (Rota)  ops/pager.md")
  expect screen.contains("#ops              2") and screen.contains("  /deploys")
  expect driver.highlighted() == "Deploys  Deploys.md"
}

test "typing narrows the list, and a q there doesn't quit" {
  var driver = start()
  screen = driver.press("/q")
  expect screen.contains("Notes: 1 of 3")
    and screen.contains("Quiz")
    and not driver.session.has_quit()
  expect driver.press("q").contains("No note fits")
  expect driver.press("{escape}c").contains("Notes: 3 of 3")
  _ = driver.press("q")
  expect driver.session.has_quit()
}

test "the arrows choose a note while typing" {
  var driver = start()
  _ = driver.press("/{up}{down}{down}{down}{up}{escape}")
  expect driver.highlighted().starts_with("On call")
}

test "a tag in the tree narrows the list" {
  var driver = start()
  expect driver.press("t{down}{down}").contains("Notes in #ops: 2 of 3")
  expect driver.press("{down}\r").contains("Notes in #ops/deploys: 1 of 3")
  expect driver.highlighted().starts_with("Deploys")
}

test "a title of 6,000 words and a tag of 10,000 levels don't stall the start" {
  var driver = Driver.new(
    [("Long.md", "#{" word".repeat(6000)}"), ("Deep.md", "#a{"/a".repeat(9999)}")],
    (each(80, 200), 30),
  )
  screen = driver.press("")
  expect screen.contains("Deep.md") and screen.contains("word word")
  expect tag_rows(screen).count(row => row.ends_with(" 1")) == 20
}
