// Returns the words that mention one of these titles, in the order of the text.
fn mentioned(titles: [Str], source: Str) -> List<Text> {
  paragraph = prose.parse(source)
  found = Vocabulary.new(titles.map(title => names.key(title))).find(paragraph)
  found.sorted_by(each => each.span.start).map(each => "{each.span.of(paragraph.text)}")
}

test "only whole words are mentions" {
  expect mentioned(["Cat", "Don"], "cats concat cat_food cat9 caté cat.js don't").is_empty()
  expect mentioned(["Cat"], "Cat, (CAT) cat's cat’s cat-like _cat_.")
    == ["Cat", "CAT", "cat", "cat", "cat", "cat"]
}

test "case, spacing and the way an accent is typed don't matter" {
  expect mentioned(["Café Menu"], "CAFE\u{301} \u{a0} menu, not cafe menu")
    == ["CAFE\u{301} \u{a0} menu"]
  expect mentioned(["Ann's list"], "On Ann’s **list**") == ["Ann’s list"]
}

test "a title may hold punctuation, or have no spaces around it" {
  expect mentioned(["C", "C++", "v1.2", "-"], "C++ - C, v1.2 and v1.23") == ["C++", "C", "v1.2"]
  expect mentioned(["東京"], "明日は東京へ") == ["東京"]
}

test "the longest title wins, even if it starts later" {
  expect mentioned(["Apollo", "Apollo Program"], "Apollo Program, Apollo programs")
    == ["Apollo Program", "Apollo"]
  expect mentioned(["New York", "York Minster", "New"], "New York Minster")
    == ["New", "York Minster"]
}

test "of two that are as long, the earlier wins" {
  expect mentioned(["bb cc", "aa bb"], "aa bb cc") == ["aa bb"]
}

test "length is in characters" {
  expect mentioned(["ééé x", "x abcd"], "ééé x abcd") == ["x abcd"]
}

test "links, code, tags and addresses mention nothing" {
  expect mentioned(["Cat", "big cat"], "big [[cat]] [[x|cat]] `cat` #cat https://x.example/cat")
    .is_empty()
}

type Word = a | bb | ab | ccc

// A plain version, from the spec's words: it takes the longest title that still fits, over and
// over.
fn plainly_mentioned(titles: [List<Word>], text_words: [Word]) -> List<Text> {
  var free: List<Word?> = text_words.map(word => word), found = List<(Int, Text)>()
  loop {
    var best: (Int, Int, Text)? = none
    for start in 0..text_words.size {
      for title in titles {
        fits = title.size > 0
          and every i in 0..title.size { start + i < free.size and free[start + i] == title[i] }
        if fits and spelled(title).size > (best?.2.size else 0) {
          best = (start, title.size, spelled(title))
        }
      }
    }

    (start, size, text) = best else return found.sorted().map(each => each.1)
    for i in start..start + size { free[i] = none }
    found.push((start, text))
  }
}

fn spelled(text_words: [Word]) -> Text { text_words.map(word => word.name).join(" ") }

test "it agrees with a plain version" (drafts: List<(Word, Word?, Word?)>, text_words: List<Word>) {
  titles = drafts.map(((first, second, third)) => [first, second, third].filter_map(word => word))
  written = titles.map(title => spelled(title))
  expect mentioned(written.map(title => title[..]), spelled(text_words))
    == plainly_mentioned(titles, text_words)
}

test "a piece's key is the one that a name would have" (text: Text) {
  for piece in words.split(text) {
    expect piece_key(piece.of(text)).trim() == names.key(piece.of(text))
  }
}
