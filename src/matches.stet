// Finds where the terms of a search match in a text. The terms are folded, and none is empty.
import ./folding
import ./spans { Span }

// Returns the matches in order. Those that overlap count as one.
pub fn find(text: Str, terms: [Text]) -> List<Span> {
  merged(unfolded(occurrences(folding.fold(text), terms), text))
}

// Returns every place where a term is in a folded text, even those that overlap, in order.
pub fn occurrences(folded: [u8], terms: [Text]) -> List<Span> {
  var found = List<Span>()
  for term in terms {
    var from: Size = 0
    while folded[from..].find_bytes(term) is some(distance) {
      found.push(Span { start: from + distance, end: from + distance + term.size })
      from += distance + 1
    }
  }

  found.sort_by_int(span => span.start)
  found
}

// Turns spans of the folded text into spans of the text itself, which cover whole characters.
pub fn unfolded(spans: [Span], text: Str) -> List<Span> {
  origins = folding.origins(text, spans.map(span => span.end).max() else return [])
  spans.map(span => Span {
    start: origins[span.start],
    end: folding.character_end(text, origins[span.end - 1]),
  })
}

// Joins the spans that overlap. They have to be in order of their starts.
pub fn merged(spans: [Span]) -> List<Span> {
  var joined = List<Span>()
  for span in spans {
    if edit joined.last() is some(last) and span.start < last.end {
      last.end = max(last.end, span.end)
    } else {
      joined.push(span)
    }
  }

  joined
}
