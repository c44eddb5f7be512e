import /test/key_codes { clear, down, escape, home }
import ./driver { Driver }
import ./samples { team_notes }

test "a result opens with every match highlighted, in embeds too, and its own one current" {
  var driver = Driver.new(team_notes())
  expect driver.press("sship\r").starts_with(" Apollo\n")
  expect driver.matches() == ["[ship]", "ship", "ship"]
  expect driver.press("s{down}{down}\r").starts_with(" Apollo › Deploys\n")
  expect driver.matches() == ["Ship", "[ship]", "ship"]
}

test "Enter with no result stays in the search" {
  var driver = Driver.new(team_notes())
  expect driver.press(each("s\r", "szebra\r")).contains("╭ Search") and driver.app.reader is none
}

test "a note that's opened any other way has no highlights" {
  var driver = Driver.new(team_notes())
  _ = driver.press("sledger{down}\r")
  expect driver.matches() == ["[ledger]", "ledger"]
  screen = driver.press(each("{escape}{down}\r", "/apollo\r", "n\r", "n\r\t\r"))
  expect screen.starts_with(" Apollo › ") and screen.contains("ledger")
  expect driver.matches().is_empty()
}

test "the current match is in the note's own text, even if an embed shows it first" {
  var driver = Driver.new([("a.md", "See ![[#End]] ![[Endless]]\n## End\nA yak. Yak, yak.")])
  _ = driver.press("syak{down}\r")
  expect driver.matches() == ["yak", "Yak", "yak", "yak", "[Yak]", "yak"]

  // The captions and the notice aren't the note's text.
  expect driver.press("s{clear}end\r").count("End") > 4
  expect driver.matches() == ["[End]", "End", "End", "End"]
}

test "a match that overlaps one from the sentence before is one with it" {
  var driver = Driver.new([("a.md", "Go. Go on. Go.")])
  _ = driver.press("s\"go. go o\" go{down}\r")
  expect driver.matches() == ["[Go. Go o]", "Go"]
}

test "a result with no sentence opens at the top, with no current match" {
  var driver = Driver.new([("Yak.md", "Top ![[b]]\n" + "- x\n".repeat(50)), ("b.md", "A yak.")])
  expect driver.press("syak{down}\r").contains("Top") and driver.matches() == ["yak"]
}

test "a match far into a long sentence shows in the list, and then on the page" {
  sentence = "word ".repeat(3999) + "zebra" + " word".repeat(1000) + "."
  var driver = Driver.new([("a.md", "A short one.\n\n".repeat(500) + sentence)])
  expect driver.press("szebra").contains("1 result in 1 note") and driver.matches() == ["zebra"]
  _ = driver.press("\r")
  expect driver.matches() == ["[zebra]"]
  driver.session.resize(each((30, 7), (200, 50)))
  expect driver.matches() == ["[zebra]"]

  // It can be scrolled away from, and is still the current one.
  expect driver.press(home).contains("A short one.") and driver.matches().is_empty()
  expect driver.app.reader?.visit.current_match == 0
}

test "a match that starts inside a letter with marks highlights that letter" {
  var driver = Driver.new([("a.md", "x กิน")])
  _ = driver.press("s\u{e34}")
  expect driver.matches() == ["กิ"]
  _ = driver.press("\r")
  expect driver.matches() == ["[กิ]"]
}

test "links and mentions can be told apart, selected and followed under a highlight" {
  var driver = Driver.new([
    ("a.md", "Yak. yaks [[Yak]] [[Two|yak]] [[Gone|yak]] Yak"),
    ("Yak.md", "Hairy."),
    ("x/Two.md", ""),
    ("y/Two.md", ""),
  ])
  _ = driver.press("syak\r")
  styles = driver.runs(style => style.italic).map(run => run.style)
  expect styles.size == 6 and styles.all(style => styles.count(other => other == style) == 1)
  _ = driver.press("nn")
  expect driver.highlighted() == "Yak" and driver.matches().size == 6
  expect driver.press("\r").contains("Hairy.")
}

test "] and [ move among the matches, and stay at either end" {
  var driver = Driver.new(team_notes())
  _ = driver.press(each("sship\r", "sship\r\t"))
  expect driver.press("[").ends_with("Match 1 of 3. This is the first match.")
  expect driver.press("]").ends_with("Match 2 of 3")
  expect driver.matches() == ["ship", "[ship]", "ship"]
  expect driver.press("]").ends_with("Match 3 of 3")
  expect driver.press("]").ends_with("Match 3 of 3. This is the last match.")
  expect driver.matches() == ["ship", "ship", "[ship]"]
  expect driver.press("[").ends_with("Match 2 of 3")
}

test "] and [ go to the first match if none is current, and say so if there's none" {
  var driver = Driver.new([("Yak.md", "![[b]]"), ("b.md", "A yak, a yak.")])
  key = each("]", "[")
  expect driver.press("\r{key}").ends_with("No search has matches here.")
  expect driver.press("syak{down}\r{key}").ends_with("Match 1 of 2")
}

test "a match is brought into view, and a selection that leaves the view is dropped" {
  var driver =
    Driver.new([("a.md", "[[b]] yak yak\n" + "- x\n".repeat(60) + "- yak"), ("b.md", "")])
  _ = driver.press("syak\rn]")
  expect driver.matches() == ["yak", "[yak]"] and driver.highlighted() == "b"
  _ = driver.press("]")
  expect driver.matches() == ["[yak]"] and driver.app.reader?.visit.selected is none
  _ = driver.press("p")
  expect driver.matches() == ["yak", "yak"] and driver.highlighted() == "b"
  _ = driver.press("]")
  expect driver.matches() == ["[yak]"]
}

test "each match comes into view in turn, on a screen of any size" (
  gaps: List<u8>,
  columns: u8,
  rows: u8,
) {
  text = gaps.first_items(8).map(gap => "{"word ".repeat(gap)}z{"\n".repeat(gap % 3)} ").join("")
  var driver = Driver.new([("a.md", "z {text}")], (20 + columns % 80, 6 + rows % 20))
  _ = driver.press("sz\r")
  for key in "]".repeat(min(gaps.size, 8) + 1).chars {
    expect driver.matches().has("[z]")
    _ = driver.press("{key}")
  }

  for _ in 0..8 {
    _ = driver.press("[")
    expect driver.matches().has("[z]")
  }
}
