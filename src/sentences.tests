import ./samples { backlinks_of, prices }

test "a sentence doesn't end inside a span" {
  text = "One. Ask Yo! Sushi now! Bye."
  spans = [Span { start: 0, end: 3 }, Span { start: 9, end: 18 }, Span { start: 24, end: 28 }]
  expect around(text, spans).map(span => "{span.of(text)}")
    == ["One. ", "Ask Yo! Sushi now! ", "Bye."]
}

test "a sentence ends at a stop, but not in a number or after an abbreviation" {
  sentences: List<Text> = [
    "Ask Dr. Who, e.g. on the 1st. ",
    "is v1.2 \"out?!\" ",
    "はい。",
    "No stop",
  ]
  expect ends(sentences.join(""))
    == List.filled_by(4, last => sentences[..last + 1].sum(each => each.size))
}

test "etc., a time and a month end a sentence unless a lower-case letter or a digit follows" {
  for word in "etc a.m p.m 5p.m 5.30a.m Jan Feb Mar Apr Jun Jul Aug Sep Sept Oct Nov Dec".words() {
    for text in ["At {word}. ", "At {word.upper_ascii()}. ", "(At {word.lower_ascii()}.)  "] {
      for next in ["on", "été", "я", "5", "٥"] { expect ends(text + next).size == 1 }
      for next in ["On", "Été", "東", "(on)"] { expect ends(text + next)[0] == text.size }
    }

    for stops in ["!", ".?", ".)."] { expect ends("At {word}{stops} on").size == 2 }
  }

  expect ends("{each("May", "January", "Trojan", "p.mm")}. {each("on", "5")}").size == 2
}

test "etc., p.m. and a month don't cut a sentence short" {
  expect backlinks_of([("Ann.md", "Hello."), ("Prices.md", prices)])
    == ([], ["Prices etc. are with Ann at 5 p.m. on Jan. 5."])
}
