import /test/key_codes { clear, escape }
import ./driver { Driver }
import ./screens { result_rows }

fn in_form(text: Str, is_composed: Bool) -> Text {
  if is_composed { unicode.nfc(text) } else { unicode.nfd(text) }
}

fn start_in_form(files: [(Text, Text)], is_composed: Bool) -> Driver {
  Driver.new(files.map(((path, text)) => (in_form(path, is_composed), in_form(text, is_composed))))
}

test "the filter and the search find decomposed text, and what's typed may be decomposed" {
  is_composed = each(false, true)
  var driver = start_in_form(
    [
      ("Ann.md", "Hello."),
      ("ガイド.md", ""),
      ("서울.md", ""),
      ("Trip.md", "Read ガイド in 서울 now. கொடி বোন"),
    ],
    is_composed,
  )
  expect driver.press(in_form("/ガイド", not is_composed)).contains("Notes: 1 of 4")
  _ = driver.press(escape)
  expect unicode.nfc(driver.highlighted()) == "ガイド  ガイド.md"

  expect result_rows(unicode.nfc(driver.press(in_form("s서울", not is_composed))))
    == ["2 results in 2 notes", "Trip  Trip.md", "Read ガイド in 서울 now.", "서울  서울.md"]
  _ = driver.press("\r")
  expect driver.matches() == [in_form("[서울]", is_composed)]

  _ = driver.press("s")
  for word in ["கொடி", "বোন"] {
    expect result_rows(driver.press(clear + in_form(word, not is_composed)))[..2]
      == ["1 result in 1 note", "Trip  Trip.md"]
  }

  expect result_rows(driver.press(clear + each("カイト", "ガイト", "서우"))) == ["No results."]
}

// Most have two forms. The others part or join them, or end a sentence.
const syllables: List<Text> = [
  "서",
  "울",
  "우",
  "ガ",
  "カ",
  "é",
  "й",
  "ệ",
  "≠",
  "≯",
  "क़",
  "\u{3099}",
  "\u{ad}",
  "st. ",
  "。",
  " ",
  "\n",
  "서울서울서울서울서울서울",
]

fn spelled(choices: [u8]) -> Text {
  choices.map(choice => syllables[choice % syllables.size]).join("")
}

// Returns the screen and its highlights, for the filter, the results and the first one's page.
fn screens_for(edit driver: Driver, typed: Str) -> List<Text> {
  var shown = List<Text>()
  for keys in ["/{typed}", "{escape}s{typed}", "\r", "]"] {
    shown.append([driver.press(keys)] + driver.matches())
  }

  // A cell of the screen holds only so many bytes, so marks that are stacked up don't all show.
  shown.map(text => unicode.nfc(text).replace("\u{3099}", ""))
}

test "Unicode's form makes no difference to what's listed or highlighted" (
  before: List<u8>,
  sought: (u8, u8?),
  after: List<u8>,
) {
  set_time_limit(120s)
  word = spelled([sought.0] + [sought.1].filter_map(choice => choice))
  text = spelled(before.first_items(20)) + word + spelled(after.first_items(20))
  files: List<(Text, Text)> = [("a{word.trim()}.md", ""), ("b.md", text), ("c.md", word)]
  typed = word.replace("\n", " ")
  var usual = start_in_form(files, true)
  expected = screens_for(edit usual, unicode.nfc(typed))
  for (is_saved_composed, is_typed_composed) in [(true, false), (false, true), (false, false)] {
    var driver = start_in_form(files, is_saved_composed)
    expect screens_for(edit driver, in_form(typed, is_typed_composed)) == expected
  }
}
