import ./samples { mentioned }
import ./symbols { Symbol }

test "words, spaces and symbols are told apart" {
  text = "Don't  re\u{301}-use v1.2. O'Shea’s 'a_b' 東京タワーへ"
  expect split(text).map(piece => piece.of(text)).join("|")
    == "Don't|  |re\u{301}|-|use| |v1.2|.| |O'Shea|’|s| |'|a_b|'| |東|京|タワー|へ"
}

test "a text's words, spaces and symbols make up all of it" (text: Text) {
  expect split(text).map(piece => piece.of(text)).join("") == text
}

test "only whole words are mentions" {
  expect mentioned(["Cat", "Don"], "cats concat cat_food cat9 caté cat.js don't").is_empty()
  expect mentioned(["Cat"], "Cat, (CAT) cat's cat’s cat-like _cat_.")
    == ["Cat", "CAT", "cat", "cat", "cat", "cat"]
}

test "an invisible joiner, or an accent on a possessive's s, makes a longer word" {
  joiner = each("\u{ad}", "\u{200c}", "\u{200d}", "\u{2060}")
  expect mentioned(["Cat"], "cat{joiner}alog bob{joiner}cat cat's\u{301}").is_empty()
  expect mentioned(["Cat"], "cat{joiner} {joiner}Cat") == ["cat", "Cat"]
}

test "a word isn't cut by two joiners, a direction mark, or a joiner before an accent" {
  expect mentioned(["Cat"], "cat\u{ad}\u{ad}alog cat\u{feff}alog cat\u{200e}alog cat\u{ad}.js")
    .is_empty()
  expect mentioned(["র"], "র\u{200d}\u{9cd}যাব").is_empty()
}

fn visible_words(text: Str, unseen: Str) -> List<Text> {
  split(text).map(piece => piece.of(text).replace(unseen, "")).filter(piece => not piece.is_blank())
}

test "what can't be seen never changes where words begin and end" (drawn: List<(Symbol, u8)>) {
  for unseen in ["\u{ad}", "\u{200c}", "\u{200d}", "\u{200e}", "\u{2060}", "\u{feff}"] {
    var text = ""
    for (symbol, count) in drawn {
      for c in symbol.other.chars { text.add("{c}{unseen.repeat(count % 3)}") }
    }

    expect visible_words(text, unseen) == visible_words(text.replace(unseen, ""), unseen)
  }
}

test "a long run of joiners isn't read again for each of them" {
  expect mentioned(["Cat"], "cat{"\u{ad}".repeat(300_000)} ") == ["cat"]
}
