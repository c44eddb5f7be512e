import ./samples { id_of, library_of }

// Returns each sentence of a note as it's shown, and folded.
fn split(text: Str) -> List<Text> {
  library = library_of([("a.md", text), ("Yes! Minister.md", "")])
  note = id_of(library, "a.md")
  var found = List<Text>()
  for block, each in library.notes[note].blocks {
    passage = Passage.new(library, Place { note, block })
    for part in passage.sentences {
      found.push("{part.shown.of(each.prose.text)}|{part.folded.of(passage.folded)}")
    }
  }

  found
}

test "each sentence keeps its place when the text is folded" {
  expect split("**Maß**  É.  はい。Go\non.")
    == ["Maß  É.  |mass e. ", "はい。|はい。", "Go on.|go on."]
}

test "as in the side pane, no sentence ends inside a link or a mention" {
  expect split("See Yes! Minister. Or [[b|No. 2]].")
    == ["See Yes! Minister. |see yes! minister. ", "Or No. 2.|or no. 2."]
}

test "a line of code is one sentence, and a rule has none" {
  expect split("```\n  A. B \n\n```\n***\n| C. | D |")
    == ["  A. B |a. b", "| C. || c. ", "| D ||| d |"]
}

test "a match belongs to the sentence in which it starts" {
  passage = Passage.new(library_of([("a.md", "Go. Go. Go.")]), Place { note: 0, block: 0 })
  (term, starts) = each(("go. go", [true, true, false]), (". go. g", [true, false, false]))
  expect passage.sentences.map(part => passage.starts_match(part, term)) == starts
}

test "a snippet has the parts of the matches that are in its sentence" {
  text = "Ça  va. Bien sûr. Oui."
  passage = Passage.new(library_of([("a.md", text)]), Place { note: 0, block: 0 })
  middle = passage.snippet(text, passage.sentences[1], ["va. bi", "ur. o", "ca"], 80)
  expect middle.matches.map(span => "{span.of(middle.text)}") == ["Bi", "ûr. "]
  expect middle.first == middle.matches[1]
}

const pieces: List<Text> = [
  "a",
  "b",
  "ab",
  " ",
  "\u{a0} ",
  "ß",
  "á",
  "a\u{301}",
  "\u{ad}",
  "ﬃ",
  "東",
]

test "a snippet's row has the same matches as the whole sentence would give it" (
  choices: List<u8>,
  columns: u8,
) {
  text = choices.map(choice => pieces[choice % pieces.size]).join("") + "b"
  terms: List<Text> = ["b", "s", "fi", "a a"]
  library = library_of([("a.md", "x{text}")])
  (passage, shown) = (Passage.new(library, Place { note: 0, block: 0 }), "x{text}")
  width = 1 + columns % 20
  near = passage.snippet(shown, passage.sentences[0], terms, width)
  whole = Snippet { text: shown, matches: matches.find(shown, terms), first: near.first }
  expect near.first.start == whole.matches[0].start and near.cut(width) == whole.cut(width)
}
