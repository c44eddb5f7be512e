import /test/key_codes { down, end, page_down, page_up }
import ./driver { Driver, opened }
import ./samples { entries, linked_notes, log_of }
import ./screens { page_rows }

test "Enter opens a note, with its embeds filled in" {
  var driver = Driver.new(linked_notes())
  screen = driver.press("\r")
  expect screen.contains("Tell On call and Nobody.") and screen.contains("┃ Nine to five.")
  expect not screen.contains("Ask Ann")
}

test "an embed that isn't filled in says why on the screen" {
  (target, notice) = each(
    ("a", "Stopped here: this embeds itself."),
    ("gone", "No note has that name."),
    ("x/b#Gone", "That note has no such section."),
    ("b", "Several notes have that name."),
  )
  var driver = Driver.new([("a.md", "![[{target}]]"), ("x/b.md", ""), ("y/b.md", "")])
  expect driver.press("\r").contains(notice)
}

test "a spaced line of marks is drawn as a rule" {
  var driver = Driver.new([("a.md", "One\n* * *\nTwo\n- - -\nThree\n_ _ _ _\n\n- - item")])
  rows = page_rows(driver.press("\r"))
  rule = "─".repeat(46)
  expect rows[..8] == ["One", rule, "Two", rule, "Three", rule, "", "• • item"]
  expect driver.app.library.notes[0].blocks.count(block => block.kind is :paragraph) == 3
}

test "a deep quote shows its depth as a number, and a decomposed ≯ starts no quote" {
  var driver = opened("Log.md", ">>>> deep *x*\n\n>\u{338} *y*")
  expect page_rows(driver.press(""))[..3] == [">4> deep x", "", ">\u{338} y"]
  expect driver.app.library.notes[1].blocks.last()?.quotes == 0
}

test "n and p select links" {
  var driver = Driver.new(linked_notes())
  _ = driver.press("\rnnp")
  expect driver.highlighted() == "On call"
}

test "a long note scrolls" {
  var driver = Driver.new(linked_notes())
  expect not driver.press("/log\r").contains("The end.")
  screen = driver.press(each("   ", end))
  expect screen.contains("The end.") and screen.contains("Log · 100%")
}

test "the arrows, the page keys, Home and End scroll the note by its own height" {
  (columns, views) = each(
    (80, [(1, 20), (20, 39), (19, 38), (81, 100), (62, 81)]),
    (60, [(1, 19), (19, 37), (18, 36), (82, 100), (64, 82)]),
  )
  text = entries(100, "").map(entry => "- {entry}").join("\n")
  var driver = Driver.new([("Ann.md", "Hello."), ("Log.md", text)], (columns, 24))
  for index, keys in ["{down}\r"[..], page_down, "k", end, page_up] {
    (first, last) = views[index]
    screen = driver.press(keys)
    expect page_rows(screen) == entries(last, "")[first - 1..].map(entry => "• {entry}")
    expect screen.contains("╭ Log · {last}% ─")
  }
}

test "the title has its percentage at once after b, and after a resize" {
  var driver = Driver.new([("Ann.md", "Hello."), ("Log.md", "[[Ann]]\n\n{log_of(100)}")])
  expect driver.press("{down}\r").contains("╭ Log · 9% ─")
  expect driver.press("n\r").contains("╭ Ann ─")
  expect driver.press("b").contains("╭ Log · 9% ─")
  driver.session.resize((80, 50))
  expect driver.frame().text().contains("╭ Log · 22% ─")
}

test "the first frame after a key or a resize is final, and its percentage fits its rows" (
  steps: List<(u8, u8?)>,
) {
  text = List.filled_by(50, n => "- [[Log]] row {n + 1}\n").join("")
  var driver = Driver.new([("Log.md", text)])
  _ = driver.press("\r")
  for (choice, rows) in steps.first_items(12) {
    if rows is some(count) { driver.session.resize((80, 6 + count % 60)) }
    screen = driver.press(["n\r", "b", "f", " ", "\t\r", ""][choice % 6])
    expect driver.frame().text() == screen

    shown = List.filled_by(50, n => n + 1).filter(n => screen.contains("• Log row {n} "))
    share = if shown.size == 50 { "" } else { " · {shown[shown.size - 1] * 2}%" }
    expect screen.contains("╭ Log{share} ─")
  }
}
