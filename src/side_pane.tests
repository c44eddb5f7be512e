import /test/key_codes { down, end, home, page_down, page_up }
import ./driver { Driver }
import ./samples { link_to_ann, log_of }
import ./screens { side_rows }

fn start(more: Str = "") -> Driver {
  Driver.new([
    ("Ant.md", "Small."),
    ("Bee.md", "I saw an ant. It ran."),
    ("Cow.md", "- moo\n".repeat(50) + "\nFirst. Mind the [[Ant|little one]]. Last.\n{more}"),
  ])
}

test "links come first, and then mentions, each with its sentence" {
  var driver = start()
  expect side_rows(driver.press("\r"))
    == ["Links (1)", "Cow", "Mind the little one.", "Mentions (1)", "Bee", "I saw an ant."]
  expect side_rows(driver.press("/bee\r")) == ["Links (0)", "Mentions (0)"]
  expect driver.press("\t{down}\r").starts_with(" Ant › Bee\n")
}

test "an ambiguous link is listed for each note, and marked" {
  var driver = Driver.new([("a/X.md", ""), ("b/X.md", ""), ("Z.md", "See [[X]].")])
  expect side_rows(driver.press(each("\r", "{down}\r")))
    == ["Links (1)", "Z (ambiguous)", "See X.", "Mentions (0)"]
}

test "a very long sentence is cut around its link" {
  var driver =
    Driver.new([("A.md", ""), ("B.md", "word ".repeat(500) + "[[A|here]]" + " word".repeat(500))])
  screen = driver.press("\r")
  expect screen.contains("here") and screen.contains("…word") and screen.contains("word…")
}

test "a title of over 200 characters is linked to and found, but isn't mentioned" {
  (a, b) = ("a".repeat(200), "b".repeat(201))
  var driver = Driver.new([("A.md", "# {a}"), ("B.md", "# {b}"), ("C.md", "{a}\n\n{b}\n\n[[{b}]]")])
  expect side_rows(driver.press("\r"))[..2] == ["Links (0)", "Mentions (1)"]
  expect driver.press("/bbb").contains("Notes: 1 of 3")
  rows = side_rows(driver.press("\r"))
  expect rows.first() == "Links (1)" and rows.last() == "Mentions (0)"
}

test "a name in an e-mail address or a URL isn't listed, and etc. doesn't cut a sentence" {
  text = "Mail ann@www.example.org or see www.example.org/Ann today. Ask Ann etc. and wait."
  var driver = Driver.new([("Ann.md", "Hello."), ("Log.md", text)])
  expect side_rows(driver.press("\r"))
    == ["Links (0)", "Mentions (1)", "Log", "Ask Ann etc. and wait."]
}

test "the down key reaches every sentence, links first, and Enter goes to it" {
  sources: List<Text> = ["Cow", "Doe", "Elk", "Ant", "Bee", "Doe"]
  var driver = Driver.new(
    [
      ("Ant.md", "An ant. See [[#Top]]."),
      ("Bee.md", "An ant."),
      ("Cow.md", "[[Ant]] and [[Ant]]."),
      ("Doe.md", "An ant. Then [[Ant]]."),
      ("Elk.md", "An ant, ![[Ant]]."),
    ],
    (80, each(8, 24)),
  )
  _ = driver.press("\r\t")
  for source in sources {
    expect driver.highlighted() == source
    expect driver.press("\r").starts_with(" Ant › {source}\n")
    _ = driver.press("b{down}")
  }

  expect driver.app.reader?.visit.backlink == sources.size - 1
}

test "the page keys move five entries, and Home and End go to the first and the last" {
  var driver = Driver.new([("Ann.md", "Hello."), ("Log.md", log_of(12, link_to_ann))])
  _ = driver.press("\r\t")
  for (key, entry) in [
    (page_down, 6),
    (" ", 11),
    (page_down, 12),
    (page_up, 7),
    ("k", 6),
    (home, 1),
    (end, 12),
  ] {
    _ = driver.press(key)
    expect driver.app.reader?.visit.backlink == entry - 1 and driver.highlighted() == "Log"
  }
}

test "a long list scrolls, and m jumps to the mentions" {
  var driver = start(more: "- [[Ant]]\n".repeat(100))
  expect not driver.press("\r\t").contains("Mentions")
  expect driver.press("m").contains("I saw an ant.") and driver.highlighted() == "Bee"
}

test "a backlink of either kind is followed to its sentence, and back to its entry" {
  var driver = start()
  expect driver.press("\r\t\r").contains("First. Mind the little one. Last.")
  expect driver.highlighted() == "little one"
  expect driver.press("b{down}{down}\r").contains("It ran.") and driver.highlighted() == "ant"
  expect driver.press("b").contains("Small.") and driver.highlighted() == "Bee"
}
