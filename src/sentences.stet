// Finds the sentence around each link or mention.
import extra/ucd/breaks
import ./prose { Span }

// `spans` are in order and don't overlap. No sentence ends inside one, as it otherwise would in
// "Dr. Who".
pub fn around(text: Str, spans: [Span]) -> List<Span> {
  claim result.size == spans.size

  var bounds: List<Size> = [0], offset: Size = 0
  for sentence in breaks.sentences(text) {
    offset += sentence.size
    next = spans.get(spans.partition_point(span => span.end <= offset))
    if not (next is some(span) and span.start < offset) { bounds.push(offset) }
  }

  spans.map(span => {
    after = bounds.partition_point(bound => bound <= span.start)
    Span { start: bounds[after - 1], end: bounds[after] }
  })
}

test "a sentence doesn't end inside a span" {
  text = "One. Ask Dr. Who now! Bye."
  spans = [Span { start: 0, end: 3 }, Span { start: 9, end: 16 }, Span { start: 22, end: 26 }]
  expect around(text, spans).map(span => "{span.of(text)}")
    == ["One. ", "Ask Dr. Who now! ", "Bye."]
}
