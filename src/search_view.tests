import unicode
import /test/key_codes { backspace, clear, down, escape, page_down, page_up, up }
import ./driver { Driver }
import ./samples { team_notes }
import ./screens { result_rows }

test "s opens the search from the list or a note, and an empty query lists nothing" {
  var driver = Driver.new(team_notes())
  expect result_rows(driver.press(each("s", "ts", "\rs", "\r\ts", "sa{clear}", "s\"\" ")))
    == ["Type to search the text of every note."]
}

test "an s that's typed in the filter stays there" {
  var driver = Driver.new(team_notes())
  expect driver.press("/s").contains("Notes: 1 of 3")
}

test "the results follow what's typed, with their matches highlighted" {
  var driver = Driver.new(team_notes())
  expect result_rows(driver.press("sonce"))
    == ["1 result in 1 note", "Deploys  Deploys.md", "Run ship undo at once."]
  expect result_rows(driver.press("{clear}ship undo"))[0] == "5 results in 2 notes"
  expect driver.matches() == ["Ship", "ship", "undo", "ship", "ship", "Undo"]
  expect result_rows(driver.press("{clear}ship zebra")) == ["No results."]
}

test "a note that fits by a name shows that name, and no sentence" {
  var driver = Driver.new(team_notes())
  expect result_rows(driver.press("sokafor")) == ["1 result in 1 note", "Ann Okafor  Ann Okafor.md"]
  expect driver.matches() == ["Okafor"]
  expect result_rows(driver.press("{clear}bill"))
    == ["1 result in 1 note", "Apollo (billing)  Apollo.md"]
}

test "the arrows and the page keys select, and a new query selects its first result" {
  var driver = Driver.new([("a.md", List.filled_by(2000, n => "- word {n}\n").join(""))])
  expect result_rows(driver.press("sword{down}{down}{up}"))[0] == "2,000 results in 1 note"
  expect driver.highlighted().ends_with(" 1")
  _ = driver.press(page_down.repeat(3))
  far = driver.app.search.selected
  expect far > 20 and driver.highlighted().ends_with(" {far}")
  _ = driver.press(page_up)
  expect 1 < driver.app.search.selected < far - 5
  _ = driver.press(backspace)
  expect driver.highlighted().ends_with(" 0")
}

test "the search opens again with its query and its selected result" {
  var driver = Driver.new(team_notes())
  _ = driver.press("sship{down}{down}")
  before = driver.frame().runs()
  _ = driver.press("{escape}\rs")
  expect driver.frame().runs() == before
}

test "the list's filter and tag neither affect the search nor are changed by it" {
  var driver = Driver.new(team_notes())
  before = driver.press("t{down}\r/dep{escape}")
  expect before.contains("Notes in #ops: 1 of 3")
  expect result_rows(driver.press("sledger"))[0] == "3 results in 3 notes"
  expect driver.press(escape) == before
}

test "Esc returns to the list with its focus and its scrolling" {
  files = List.filled_by(100, n => ("{n}.md", "#t{n}"))
  var driver = Driver.new(files)
  _ = driver.press(each("", "t", "/{escape}") + down.repeat(50) + up.repeat(5))
  before = driver.frame().runs()
  _ = driver.press("st1{down}\t{page_down}{escape}")
  expect driver.frame().runs() == before
}

test "other screens' keys are just text, and Esc returns to the note as it was" {
  var driver = Driver.new(team_notes())
  _ = driver.press("\r/dep\rn")
  (before, trail) = (driver.frame().runs(), driver.app.trail)
  expect result_rows(driver.press("sq?b")) == ["No results."] and driver.app.search.typed == "q?b"
  _ = driver.press(escape)
  expect driver.frame().runs() == before and driver.highlighted() == "the lead"
  expect driver.app.trail == trail and not driver.session.has_quit()
}

test "notes whose titles are alike show their whole paths, and a sentence, at any length" {
  (title, folder) = ("z".repeat(each(1, 60, 6000)), "y".repeat(each(1, 60)))
  var driver = Driver.new(
    [("{folder}/α.md", "# {title}\nOne yak."), ("{folder}/β.md", "# {title}\nOne yak.")],
    (each(40, 80), 24),
  )
  screen = driver.press("syak")
  expect screen.contains("α") and screen.contains("β") and screen.count("One yak.") == 2
}

fn in_form(text: Str, is_composed: Bool) -> Text {
  if is_composed { unicode.nfc(text) } else { unicode.nfd(text) }
}

fn start_in_form(files: [(Text, Text)], is_composed: Bool) -> Driver {
  Driver.new(files.map(((path, text)) => (in_form(path, is_composed), in_form(text, is_composed))))
}

test "the filter and the search find decomposed text, and what's typed may be decomposed" {
  is_composed = each(false, true)
  var driver = start_in_form(
    [
      ("Ann.md", "Hello."),
      ("ガイド.md", ""),
      ("서울.md", ""),
      ("Trip.md", "Read ガイド in 서울 now. கொடி বোন"),
    ],
    is_composed,
  )
  expect driver.press(in_form("/ガイド", not is_composed)).contains("Notes: 1 of 4")
  _ = driver.press(escape)
  expect unicode.nfc(driver.highlighted()) == "ガイド  ガイド.md"

  expect result_rows(unicode.nfc(driver.press(in_form("s서울", not is_composed))))
    == ["2 results in 2 notes", "Trip  Trip.md", "Read ガイド in 서울 now.", "서울  서울.md"]
  _ = driver.press("\r")
  expect driver.matches() == [in_form("[서울]", is_composed)]

  _ = driver.press("s")
  for word in ["கொடி", "বোন"] {
    expect result_rows(driver.press(clear + in_form(word, not is_composed)))[..2]
      == ["1 result in 1 note", "Trip  Trip.md"]
  }

  expect result_rows(driver.press(clear + each("カイト", "ガイト", "서우"))) == ["No results."]
}

// Most have two forms. The others part or join them, or end a sentence.
const syllables: List<Text> = [
  "서",
  "울",
  "우",
  "ガ",
  "カ",
  "é",
  "й",
  "ệ",
  "≠",
  "≯",
  "क़",
  "\u{3099}",
  "\u{ad}",
  "st. ",
  "。",
  " ",
  "\n",
  "서울서울서울서울서울서울",
]

fn spelled(choices: [u8]) -> Text {
  choices.map(choice => syllables[choice % syllables.size]).join("")
}

// Returns the screen and its highlights, for the filter, the results and the first one's page.
fn screens(edit driver: Driver, typed: Str) -> List<Text> {
  var shown = List<Text>()
  for keys in ["/{typed}", "{escape}s{typed}", "\r", "]"] {
    shown.append([driver.press(keys)] + driver.matches())
  }

  // A cell of the screen holds only so many bytes, so marks that are stacked up don't all show.
  shown.map(text => unicode.nfc(text).replace("\u{3099}", ""))
}

test "Unicode's form makes no difference to what's listed or highlighted" (
  before: List<u8>,
  sought: (u8, u8?),
  after: List<u8>,
) {
  set_time_limit(120s)
  word = spelled([sought.0] + [sought.1].filter_map(choice => choice))
  text = spelled(before.first_items(20)) + word + spelled(after.first_items(20))
  files: List<(Text, Text)> = [("a{word.trim()}.md", ""), ("b.md", text), ("c.md", word)]
  typed = word.replace("\n", " ")
  var usual = start_in_form(files, true)
  expected = screens(edit usual, unicode.nfc(typed))
  for (is_saved_composed, is_typed_composed) in [(true, false), (false, true), (false, false)] {
    var driver = start_in_form(files, is_saved_composed)
    expect screens(edit driver, in_form(typed, is_typed_composed)) == expected
  }
}
