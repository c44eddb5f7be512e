// One block of a note, as the search reads it.
import ./folding
import ./library { Library, Place }
import ./matches
import ./prose { Span }
import ./sentences
import ./snippet { Snippet }

// Where one sentence is in the block's text, and in the folded text.
pub data Part { shown: Span, folded: Span }

pub type Passage { pub readonly folded: Text, pub readonly sentences: List<Part> }

pub fn Passage.new(library: Library, place: Place) -> Passage {
  block = library.block(place)
  text = block.shown_text()
  if text.is_empty() { return Passage { folded: "", sentences: [] } }

  bounds: List<Size> = if block.kind is :code {
    [0, text.size]
  } else {
    sentences.bounds(text, library.references_in(place).map(each => each.span))
  }

  folded = folding.fold(text)
  Passage { sentences: parts(bounds, folding.origins(text)[..folded.size]), folded }
}

fn parts(bounds: [Size], origins: [Size]) -> List<Part> {
  var found = List<Part>(), start: Size = 0
  for index in 1..bounds.size {
    shown = Span { start: bounds[index - 1], end: bounds[index] }
    end = start + origins[start..].partition_point(origin => origin < shown.end)
    found.push(Part { shown, folded: Span { start, end } })
    start = end
  }

  found
}

// Says whether a match of the term starts in the sentence. It may end in a later one.
pub fn Passage.starts_match(self, sentence: Part, term: Str) -> Bool {
  end = min(sentence.folded.end + term.size - 1, @folded.size)
  @folded.bytes[sentence.folded.start..end].contains(term)
}

// Returns a sentence in which a match starts. `text` is the whole block's. A match that runs into
// or out of the sentence is cut at its edge.
pub fn Passage.snippet(self, text: Str, sentence: Part, terms: [Text]) -> Snippet {
  own = sentence.folded
  reach = terms.map(term => term.size).max() else 0
  from = max(own.start - reach, 0)
  found = matches.occurrences(@folded.bytes[from..min(own.end + reach, @folded.size)], terms)
    .map(span => Span { start: from + span.start, end: from + span.end })
    .filter(span => span.overlaps(own))
  first = found.find_where(span => span.start >= own.start) else panic("a result has a match")

  shown = sentence.shown.of(text)
  inside = found.map(span => Span {
    start: max(span.start, own.start) - own.start,
    end: min(span.end, own.end) - own.start,
  })

  spans = matches.unfolded(inside, shown)
  Snippet { text: shown, matches: matches.merged(spans), first: spans[first] }
}
